// Works out what to ask of each interpreter. A prompt is only advice, and never changes a route.

import ./fatigue { Fatigue }
import ./language { Interpreter, Language, Languages, Mic }
import ./room { Room }
import ./routing { Route, route_of }

// What to show on an interpreter's console.
pub type Prompt =
  | nothing
  // You're tired. Switch off once this partner is on.
  | hand_over_to(Mic)
  // This partner is tired. Switch on.
  | take_over_from(Mic)
  // You're tired, and nobody here can take over.
  | no_relief
  // Switch on, to serve a language that's unserved or to replace a relay.
  | go_on_air

// Returns the prompts of those who have one.
pub fn prompts(
  offered: Languages,
  room: Room,
  routes: [Route],
  fatigue: Fatigue,
) -> Map<Mic, Prompt> {
  var prompts = Map<Mic, Prompt>()
  var spare = room.interpreters.filter(each => {
    route_of(routes, each.mic) is none and not fatigue.is_tired(each.mic)
  })

  // Coverage comes before relief.
  for mic in needed_on_air(offered, room, routes, fatigue) {
    prompts[mic] = :go_on_air
    spare.retain(each => each.mic != mic)
  }

  // Whoever has fewer partners chooses first, so as not to lose their only one to someone who had a
  // choice. After that, it's whoever has worked longer.
  var tired = routes.filter(route => fatigue.is_tired(route.mic))
  tired.sort_by(route => (partners(route, spare).size, -fatigue.worked(route.mic)))

  for route in tired {
    partner = best_partner(route, spare, room, fatigue) else {
      prompts[route.mic] = :no_relief
      continue
    }

    prompts[route.mic] = :hand_over_to(partner)
    prompts[partner] = :take_over_from(route.mic)
    spare.retain(each => each.mic != partner)
  }

  prompts
}

// Returns those who would make the routes better by switching on, leaving out anyone who's tired.
fn needed_on_air(offered: Languages, room: Room, routes: [Route], fatigue: Fatigue) -> List<Mic> {
  spoken = room.spoken else return []
  var off_air = room.interpreters.filter(each => {
    not room.on_air.has(each) and not fatigue.is_tired(each.mic)
  })

  off_air.sort_by(each => fatigue.worked(each.mic))
  ideal = routing.choose(offered, spoken, room.on_air + off_air, routes)
  if merit(ideal, spoken) <= merit(routes, spoken) { return [] }
  off_air.map(each => each.mic).filter(mic => route_of(ideal, mic) is not none)
}

// Returns how many channels are served, and how many of those directly.
fn merit(routes: [Route], spoken: Language) -> (Int, Int) {
  (routes.size, routes.count(route => route.job.from == spoken))
}

fn partners(route: Route, spare: [Interpreter]) -> List<Interpreter> {
  spare.filter(each => each.can_work(route.job.from, route.job.into))
}

// A partner who's on air already comes first, since routing will give them the channel. Next is one
// who can also work the other way when the language changes, and then the freshest.
fn best_partner(route: Route, spare: [Interpreter], room: Room, fatigue: Fatigue) -> Mic? {
  able = partners(route, spare)
  if room.on_air.first_where(each => able.has(each)) is some(ready) { return ready.mic }

  able.min_by(each => {
    (not each.can_work(route.job.into, route.job.from), fatigue.worked(each.mic))
  })?.mic
}
