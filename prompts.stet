// Works out what to ask of each interpreter. A prompt is only advice, and never changes a route.

import ./fatigue { Fatigue }
import ./language { Language, Languages, Mic }
import ./relief { Booths }
import ./room { Room }
import ./routing { Route, route_of }

// What to show on an interpreter's console.
pub type Prompt =
  | nothing
  // You're tired. Switch off once this partner is on.
  | hand_over_to(Mic)
  // This partner is tired. Switch on.
  | take_over_from(Mic)
  // You're tired, and no partner is free to take over.
  | no_relief
  // Switch on, to serve a language that's unserved or to replace a relay.
  | go_on_air

// Returns the prompts of those who have one. Serving a language has the first call on a spare
// interpreter, relieving a partner the second, and ending a relay the last.
pub fn prompts(
  offered: Languages,
  room: Room,
  routes: [Route],
  fatigue: Fatigue,
) -> Map<Mic, Prompt> {
  var prompts = Map<Mic, Prompt>()
  spoken = room.spoken else return prompts

  // Nobody who's tired is asked to start work.
  fresh_on_air = room.on_air.filter(each => not fatigue.is_tired(each.mic))
  fresh_off_air = room.interpreters
    .filter(each => not room.on_air.has(each) and not fatigue.is_tired(each.mic))
    .sorted_by(each => fatigue.worked(each.mic))

  ideal = routing.choose(offered, spoken, room.on_air + fresh_off_air, routes)
  needed = fresh_off_air.filter(each => route_of(ideal, each.mic) is not none)
  if ideal.size > routes.size {
    for each in needed { prompts[each.mic] = :go_on_air }
  }

  for route in routes {
    if fatigue.is_tired(route.mic) { prompts[route.mic] = :no_relief }
  }

  willing = (fresh_on_air + fresh_off_air).filter(each => not prompts.has(each.mic))
  booths = Booths { offered, spoken, on_air: room.on_air, routes, fatigue }
  for swap in booths.swaps(willing) {
    prompts[swap.tired] = :hand_over_to(swap.partner.mic)
    prompts[swap.partner.mic] = :take_over_from(swap.tired)
  }

  if count_direct(ideal, spoken) > count_direct(routes, spoken) {
    for each in needed { _ = prompts.get_or_insert(each.mic, :go_on_air) }
  }

  prompts
}

fn count_direct(routes: [Route], spoken: Language) -> Int {
  routes.count(route => route.job.from == spoken)
}
