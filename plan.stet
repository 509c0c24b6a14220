// The answer that the daemon gets: what everyone should hear.

import ./finishing { Finishing }
import ./language { Interpreter, Language, Languages, Mic }
import ./prompts { Prompt, Prompts }
import ./room { Room }
import ./routing { Job, Route, route_into, route_of }

// The one source of a listeners' channel, or why it has none.
pub type Feed =
  // The speaker, who is using this channel's language.
  | floor(Mic)
  // An interpreter who hears the speaker.
  | direct(Mic)
  // An interpreter who hears another interpreter.
  | relay(Mic)
  | unserved(Reason)
  // An interpreter who is finishing a language that left the floor.
  | finishing(Mic)

pub type Reason =
  // This meeting has no channel for the language.
  | not_offered
  // Nobody has the floor.
  | no_speaker
  // The speaker hasn't declared a language.
  | undeclared
  // Nobody who's on air is free to work into this language.
  | no_interpreter
  // An interpreter has this channel's job, and will start once someone has finished.
  | waiting

// The channel that an interpreter is finishing on, and for how many more microseconds at most.
pub data Countdown { channel: Language, time_left: Duration }

// What happens at one interpreter's seat.
pub data Seat {
  mic: Mic,
  // The microphone to play in their headset. It's none when they should hear silence.
  hears: Mic?,
  // What they've been given to interpret. It may have to wait, so only the channels say whose
  // microphone to play.
  job: Job?,
  prompt: Prompt,
  // It's none unless they're finishing.
  finishing: Countdown?,
}

pub data Plan {
  // The microphone that has the floor.
  floor: Mic?,
  // The listeners' channels, indexed by Language.
  channels: [Feed; 3],
  // One for each interpreter, in the order they joined.
  seats: List<Seat>,
  // Whether to ask the chair to pause. The channels' reasons say why, apart from any that someone
  // is finishing on.
  should_pause: Bool,
}

// Returns the plan that the meeting would have with no allowance.
pub fn draw_up(offered: Languages, room: Room, routes: [Route], prompts: Prompts) -> Plan {
  channels = [
    feed(:english, offered, room, routes),
    feed(:french, offered, room, routes),
    feed(:indigenous, offered, room, routes),
  ]

  Plan {
    floor: room.floor(),
    channels,
    seats: room.interpreters.map(interpreter => Seat {
      mic: interpreter.mic,
      hears: headset(interpreter, room, routes),
      job: route_of(routes, interpreter.mic)?.job,
      prompt: prompts.of(interpreter.mic),
      finishing: none,
    }),
    should_pause: channels.any(each => each is :unserved(:undeclared | :no_interpreter)),
  }
}

fn feed(language: Language, offered: Languages, room: Room, routes: [Route]) -> Feed {
  if not offered.has(language) { return :unserved(:not_offered) }

  spoken =
    room.spoken else return :unserved(if room.floor() is none { :no_speaker } else { :undeclared })

  if language == spoken {
    return if room.floor() is some(mic) { :floor(mic) } else { :unserved(:no_speaker) }
  }

  route = route_into(routes, language) else return :unserved(:no_interpreter)
  if route.job.from == spoken { :direct(route.mic) } else { :relay(route.mic) }
}

// Whoever can't follow the speaker hears a direct interpretation that they understand, if there is
// one. That's what a relay works from, and a resting partner hears it too, ready to take over.
fn headset(interpreter: Interpreter, room: Room, routes: [Route]) -> Mic? {
  spoken = room.spoken else return room.floor()
  if interpreter.understands.has(spoken) { return room.floor() }

  // The channels' order settles a choice, since the routes' own order can change with any event.
  for language in Language.all {
    route = route_into(routes, language) else continue
    if route.job.from == spoken and interpreter.understands.has(language) { return route.mic }
  }

  room.floor()
}

// Gives those who are finishing their channels, and holds back the jobs that have to wait for them.
pub fn Plan.delay(edit self, routes: [Route], finishing: Finishing) {
  if finishing.finishers.is_empty() { return }

  for language in Language.all {
    if finishing.on(language) is some(finisher) {
      @channels[Int(language)] = :finishing(finisher.mic)
    } else if route_into(routes, language) is some(route)
        and not finishing.has_started(route, routes) {
      @channels[Int(language)] = :unserved(:waiting)
    }
  }

  for edit seat in @seats {
    finisher = finishing.of(seat.mic)
    is_source_held =
      routes.any(route => seat.hears == route.mic and not finishing.can_be_heard(route))
    seat.hears = finisher?.source else if is_source_held { @floor } else { seat.hears }
    seat.finishing =
      finisher.map(each => Countdown { channel: each.job.into, time_left: each.time_left })
  }
}
