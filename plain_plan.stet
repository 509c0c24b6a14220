// Shows the jobs and prompts as if nobody were finishing or had chosen a channel. This is the first
// step of a plan.

import ./language { Interpreter, Language, Languages, Mic }
import ./plan { Feed, Plan, Seat }
import ./prompts { Prompts }
import ./room { Room }
import ./routing { Route, route_into, route_of }

// Returns the plan that the meeting would have with no allowance.
pub fn draw_up(offered: Languages, room: Room, routes: [Route], prompts: Prompts) -> Plan {
  channels = [
    feed(:english, offered, room, routes),
    feed(:french, offered, room, routes),
    feed(:indigenous, offered, room, routes),
  ]

  Plan {
    floor: room.floor(),
    channels,
    seats: room.interpreters.map(interpreter => Seat {
      mic: interpreter.mic,
      hears: headset(interpreter, room, routes),
      job: route_of(routes, interpreter.mic)?.job,
      prompt: prompts.of(interpreter.mic),
      finishing: none,
      choice: none,
    }),
    should_pause: channels.any(each => each is :unserved(:undeclared | :no_interpreter)),
  }
}

fn feed(language: Language, offered: Languages, room: Room, routes: [Route]) -> Feed {
  if not offered.has(language) { return :unserved(:not_offered) }

  spoken =
    room.spoken else return :unserved(if room.floor() is none { :no_speaker } else { :undeclared })

  if language == spoken {
    return if room.floor() is some(mic) { :floor(mic) } else { :unserved(:no_speaker) }
  }

  route = route_into(routes, language) else return :unserved(:no_interpreter)
  if route.job.from == spoken { :direct(route.mic) } else { :relay(route.mic) }
}

// Whoever can't follow the speaker hears a direct interpretation that they understand, if there is
// one. That's what a relay works from, and a partner with no job hears it too, ready to take over.
fn headset(interpreter: Interpreter, room: Room, routes: [Route]) -> Mic? {
  spoken = room.spoken else return room.floor()
  if interpreter.understands.has(spoken) { return room.floor() }

  // The channels' order settles a choice, since the routes' own order can change with any event.
  for language in Language.all {
    route = route_into(routes, language) else continue
    if route.job.from == spoken and interpreter.understands.has(language) { return route.mic }
  }

  room.floor()
}
