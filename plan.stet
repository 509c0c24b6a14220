// The answer that the daemon gets: what everyone should hear.

import ./language { Interpreter, Language, Languages, Mic }
import ./prompts { Prompt, Prompts }
import ./room { Room }
import ./routing { Job, Route, route_into, route_of }

// The one source of a listeners' channel, or why it has none.
pub type Feed =
  // The speaker, who is using this channel's language.
  | floor(Mic)
  // An interpreter who hears the speaker.
  | direct(Mic)
  // An interpreter who hears another interpreter.
  | relay(Mic)
  | unserved(Reason)

pub type Reason =
  // This meeting has no channel for the language.
  | not_offered
  // Nobody has the floor.
  | no_speaker
  // The speaker hasn't declared a language.
  | undeclared
  // Nobody who's on air is free to work into this language.
  | no_interpreter

// What happens at one interpreter's seat.
pub data Seat {
  mic: Mic,
  // The microphone to play in their headset. It's none when they should hear silence.
  hears: Mic?,
  // What they're interpreting. It's none when their microphone feeds no channel.
  job: Job?,
  prompt: Prompt,
}

pub data Plan {
  // The microphone that has the floor.
  floor: Mic?,
  // The listeners' channels, indexed by Language.
  channels: [Feed; 3],
  // One for each interpreter, in the order they joined.
  seats: List<Seat>,
  // Whether to ask the chair to pause. The channels' reasons say why.
  should_pause: Bool,
}

pub fn draw_up(offered: Languages, room: Room, routes: [Route], prompts: Prompts) -> Plan {
  channels = [
    feed(:english, offered, room, routes),
    feed(:french, offered, room, routes),
    feed(:indigenous, offered, room, routes),
  ]

  Plan {
    floor: room.floor(),
    channels,
    seats: room.interpreters.map(interpreter => Seat {
      mic: interpreter.mic,
      hears: headset(interpreter, room, routes),
      job: route_of(routes, interpreter.mic)?.job,
      prompt: prompts.of(interpreter.mic),
    }),
    should_pause: channels.any(each => each is :unserved(:undeclared | :no_interpreter)),
  }
}

fn feed(language: Language, offered: Languages, room: Room, routes: [Route]) -> Feed {
  if not offered.has(language) { return :unserved(:not_offered) }

  spoken =
    room.spoken else return :unserved(if room.floor() is none { :no_speaker } else { :undeclared })

  if language == spoken {
    return if room.floor() is some(mic) { :floor(mic) } else { :unserved(:no_speaker) }
  }

  route = route_into(routes, language) else return :unserved(:no_interpreter)
  if route.job.from == spoken { :direct(route.mic) } else { :relay(route.mic) }
}

// Whoever can't follow the speaker hears a direct interpretation that they understand, if there is
// one. That's what a relay works from, and a resting partner hears it too, ready to take over.
fn headset(interpreter: Interpreter, room: Room, routes: [Route]) -> Mic? {
  spoken = room.spoken else return room.floor()
  if interpreter.understands.has(spoken) { return room.floor() }

  // The channels' order settles a choice, since the routes' own order can change with any event.
  for language in Language.all {
    route = route_into(routes, language) else continue
    if route.job.from == spoken and interpreter.understands.has(language) { return route.mic }
  }

  room.floor()
}
