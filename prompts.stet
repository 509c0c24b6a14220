// Works out what to ask of each interpreter. A prompt is only advice, and never changes a route.

import ./fatigue { Fatigue }
import ./language { Interpreter, Language, Languages, Mic }
import ./room { Room }
import ./routing { Route, route_into, route_of }

// What to show on an interpreter's console.
pub type Prompt =
  | nothing
  // You're tired. Switch off once this partner is on.
  | hand_over_to(Mic)
  // This partner is tired. Switch on.
  | take_over_from(Mic)
  // You're tired, and no partner is free to take over.
  | no_relief
  // Switch on, to serve a language that's unserved or to replace a relay.
  | go_on_air

// Returns the prompts of those who have one. Serving a language has the first call on a spare
// interpreter, relieving a partner the second, and ending a relay the last.
pub fn prompts(
  offered: Languages,
  room: Room,
  routes: [Route],
  fatigue: Fatigue,
) -> Map<Mic, Prompt> {
  var prompts = Map<Mic, Prompt>()
  spoken = room.spoken else return prompts

  // Nobody who's tired is asked to start work.
  fresh_on_air = room.on_air.filter(each => not fatigue.is_tired(each.mic))
  fresh_off_air = room.interpreters
    .filter(each => not room.on_air.has(each) and not fatigue.is_tired(each.mic))
    .sorted_by(each => fatigue.worked(each.mic))

  ideal = routing.choose(offered, spoken, room.on_air + fresh_off_air, routes)
  needed = fresh_off_air.filter(each => route_of(ideal, each.mic) is not none)
  if ideal.size > routes.size {
    for each in needed { prompts[each.mic] = :go_on_air }
  }

  spare = (fresh_on_air + fresh_off_air).filter(each => {
    route_of(routes, each.mic) is none and not prompts.has(each.mic)
  })

  // Whoever has fewer partners chooses first, so as not to lose their only one to someone who had a
  // choice. After that, it's whoever has worked longer.
  tired = routes
    .filter(route => fatigue.is_tired(route.mic))
    .sorted_by(route => (partners(route, spare).size, -fatigue.worked(route.mic)))

  without_tired = routing.choose(offered, spoken, fresh_on_air, routes)
  for route in tired {
    free = spare.filter(each => not prompts.has(each.mic))
    partner = best_partner(route, free, room) else successor(route, routes, without_tired)
    if partner is some(mic) and not prompts.has(mic) {
      prompts[route.mic] = :hand_over_to(mic)
      prompts[mic] = :take_over_from(route.mic)
    } else {
      prompts[route.mic] = :no_relief
    }
  }

  if count_direct(ideal, spoken) > count_direct(routes, spoken) {
    for each in needed { _ = prompts.get_or_insert(each.mic, :go_on_air) }
  }

  prompts
}

fn count_direct(routes: [Route], spoken: Language) -> Int {
  routes.count(route => route.job.from == spoken)
}

fn partners(route: Route, spare: [Interpreter]) -> List<Interpreter> {
  spare.filter(each => each.can_work(route.job.from, route.job.into))
}

// A partner who's on air already comes first, since routing will give them the channel. Next is one
// who can also work the other way when the language changes. Ties go to the front of `spare`.
fn best_partner(route: Route, spare: [Interpreter], room: Room) -> Mic? {
  partners(route, spare)
    .min_by(each => {
      if room.on_air.has(each) {
        0
      } else if each.can_work(route.job.into, route.job.from) {
        1
      } else {
        2
      }
    })?.mic
}

// Returns who would get a route's channel if the tired switched off, provided that no channel would
// be lost. That keeps a handover going when the partner who switched on was given the other
// channel.
fn successor(route: Route, routes: [Route], without_tired: [Route]) -> Mic? {
  if without_tired.size < routes.size { return none }
  route_into(without_tired, route.job.into)?.mic
}
