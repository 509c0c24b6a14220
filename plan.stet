// The answer that the daemon gets: what everyone should hear.

import ./finishing { Finishing }
import ./finishing_proofs
import ./finishing_rules
import ./language { Interpreter, Language, Languages, Mic }
import ./prompts { Prompt, Prompts }
import ./room { Room }
import ./routing { Job, Route, route_into, route_of }

// The one source of a listeners' channel, or why it has none.
pub type Feed =
  // The speaker, who is using this channel's language.
  | floor(Mic)
  // An interpreter who hears the speaker.
  | direct(Mic)
  // An interpreter who hears another interpreter.
  | relay(Mic)
  | unserved(Reason)
  // An interpreter who is finishing their sentence, though the language or their job has changed.
  | finishing(Mic)

pub type Reason =
  // This meeting has no channel for the language.
  | not_offered
  // Nobody has the floor.
  | no_speaker
  // The speaker hasn't declared a language.
  | undeclared
  // Nobody who's on air is free to work into this language.
  | no_interpreter
  // An interpreter has this channel's job, and will start once someone has finished.
  | waiting

// The channel that an interpreter is finishing on, and for how many more microseconds at most.
pub data Countdown { channel: Language, time_left: Duration }

// What happens at one interpreter's seat.
pub data Seat {
  mic: Mic,
  // The microphone to play in their headset. It's none when they should hear silence.
  hears: Mic?,
  // What they've been given to interpret. It may have to wait, so only the channels say whose
  // microphone to play.
  job: Job?,
  prompt: Prompt,
  // It's none unless they're finishing.
  finishing: Countdown?,
  // The channel that they've chosen to listen to, whether or not it's being played.
  choice: Language?,
}

pub data Plan {
  // The microphone that has the floor.
  floor: Mic?,
  // The listeners' channels, indexed by Language.
  channels: [Feed; 3],
  // One for each interpreter, in the order they joined.
  seats: List<Seat>,
  // Whether to ask the chair to pause. The channels' reasons say why, apart from any that someone
  // is finishing on.
  should_pause: Bool,
}

// Returns the plan that the meeting would have with no allowance.
pub fn draw_up(offered: Languages, room: Room, routes: [Route], prompts: Prompts) -> Plan {
  channels = [
    feed(:english, offered, room, routes),
    feed(:french, offered, room, routes),
    feed(:indigenous, offered, room, routes),
  ]

  Plan {
    floor: room.floor(),
    channels,
    seats: room.interpreters.map(interpreter => Seat {
      mic: interpreter.mic,
      hears: headset(interpreter, room, routes),
      job: route_of(routes, interpreter.mic)?.job,
      prompt: prompts.of(interpreter.mic),
      finishing: none,
      choice: none,
    }),
    should_pause: channels.any(each => each is :unserved(:undeclared | :no_interpreter)),
  }
}

fn feed(language: Language, offered: Languages, room: Room, routes: [Route]) -> Feed {
  if not offered.has(language) { return :unserved(:not_offered) }

  spoken =
    room.spoken else return :unserved(if room.floor() is none { :no_speaker } else { :undeclared })

  if language == spoken {
    return if room.floor() is some(mic) { :floor(mic) } else { :unserved(:no_speaker) }
  }

  route = route_into(routes, language) else return :unserved(:no_interpreter)
  if route.job.from == spoken { :direct(route.mic) } else { :relay(route.mic) }
}

// Whoever can't follow the speaker hears a direct interpretation that they understand, if there is
// one. That's what a relay works from, and a partner with no job hears it too, ready to take over.
fn headset(interpreter: Interpreter, room: Room, routes: [Route]) -> Mic? {
  spoken = room.spoken else return room.floor()
  if interpreter.understands.has(spoken) { return room.floor() }

  // The channels' order settles a choice, since the routes' own order can change with any event.
  for language in Language.all {
    route = route_into(routes, language) else continue
    if route.job.from == spoken and interpreter.understands.has(language) { return route.mic }
  }

  room.floor()
}

// Whether the channels are those of these routes, with nothing delayed.
pub spec fn Plan.has_channels_for(self, routes: [Route]) -> Bool {
  (every route in routes {
    route_into(routes, route.job.into) == route and route_of(routes, route.mic) == route
  })
    and every channel in Language.all {
      usual = @channels[Int(channel)]
      match route_into(routes, channel) {
        some(route) if route_into(routes, route.job.from) is none => usual == :direct(route.mic)
        some(route) => usual == :relay(route.mic)
        none => usual is :unserved(_) or (usual is :floor(mic) and @floor == mic)
      }
    }
}

// Whether the seats are too.
pub spec fn Plan.has_seats_for(self, routes: [Route]) -> Bool {
  (every i, a in @seats, j, b in @seats {
    if a.mic == b.mic { i == j }
  })
    and (every route in routes {
      any seat in @seats { seat.mic == route.mic }
    })
    and every seat in @seats {
      seat.finishing is none
        and @floor != seat.mic
        and seat.job == route_of(routes, seat.mic)?.job
        and (if seat.job is some(job) {
          seat.hears == (route_into(routes, job.from)?.mic else @floor)
        })
        and (seat.hears == @floor or any route in routes {
          seat.hears == route.mic and route_into(routes, route.job.from) is none
        })
    }
}

// Whether the channels show an interpreter at work exactly where a job has started.
pub spec fn Plan.shows_started(self, routes: [Route], finishing: Finishing) -> Bool {
  every channel in Language.all {
    feed = @channels[Int(channel)]
    match route_into(routes, channel) {
      some(route) if finishing.has_started(route, routes) => {
        feed
          == if route_into(routes, route.job.from) is none {
            :direct(route.mic)
          } else {
            :relay(route.mic)
          }
      }
      else => feed is not :direct(_) | :relay(_)
    }
  }
}

// Gives those who are finishing their channels, and holds back the jobs that have to wait for them.
pub fn Plan.delay(edit self, routes: [Route], finishing: Finishing) {
  spec finishers = finishing.finishers

  proved require @has_channels_for(routes) and @has_seats_for(routes)
  proved require every each in finishers {
    any seat in @seats { seat.mic == each.mic }
  }

  // Nobody is played an interpretation of a language that they understand.
  proved require every each in finishers, seat in @seats, route in routes {
    if seat.mic == each.mic and seat.hears == route.mic { each.job.from != route.job.from }
  }

  claim finishing_rules.only_delays(self, old self)
  claim finishing_rules.plays_each_finisher(self, finishers)
  claim finishing_rules.shows_each_finisher(self, finishers, finishing.allowance)
  claim finishing_rules.waits_when_needed(self, old self, finishers)
  claim finishing_rules.headsets_follow_finishing(self, old self, finishers)
  claim finishing_rules.plays_floor_direct_or_finishing(self)
  claim finishing_rules.reaches_floor_in_three(self)
  claim @shows_started(routes, finishing)

  if finishing.finishers.is_empty() { return }

  spec plain = self
  prove every each in finishers {
    finishing.of(each.mic) == each and finishing.on(each.job.into) == each
  }

  proof finishing_proofs.the_held_back_go_unheard(plain, routes, finishing)
  @channels = [
    @delayed_feed(:english, routes, finishing),
    @delayed_feed(:french, routes, finishing),
    @delayed_feed(:indigenous, routes, finishing),
  ]

  prove finishing_rules.waits_when_needed(self, plain, finishers)
  prove every route in routes {
    if route_into(routes, route.job.from) is none and finishing.can_be_heard(route) {
      @channels[Int(route.job.into)] is :direct(mic) | :finishing(mic) and mic == route.mic
    }
  }

  @seats = @seats.map(seat => Seat {
    ..seat,
    hears: @delayed_headset(seat, routes, finishing),
    finishing: finishing.of(seat.mic)
      .map(each => Countdown { channel: each.job.into, time_left: each.time_left }),
  })

  proof finishing_proofs.finishing_makes_no_loop(self, plain, routes, finishing)
}

fn Plan.delayed_feed(self, channel: Language, routes: [Route], finishing: Finishing) -> Feed {
  if finishing.on(channel) is some(finisher) { return :finishing(finisher.mic) }
  if route_into(routes, channel) is some(route) and not finishing.has_started(route, routes) {
    return :unserved(:waiting)
  }

  @channels[Int(channel)]
}

pub fn Plan.delayed_headset(self, seat: Seat, routes: [Route], finishing: Finishing) -> Mic? {
  if finishing.of(seat.mic)?.source is some(source) { return source }

  is_held_back = routes.any(route => seat.hears == route.mic and not finishing.can_be_heard(route))
  if is_held_back { @floor } else { seat.hears }
}
