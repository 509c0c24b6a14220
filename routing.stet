// Decides which interpreter works on which channel.
//
// With three languages, at most two channels need interpreting. So there are only a few shapes that
// an answer can have, and trying them from best to worst finds the best one. Each of these settles
// the ties that those above it leave:
//
// 1. The most channels are served, and then with the fewest relays (`choose`).
// 2. The fewest people who have stopped and are still tired go back to work (`reroute`, and
//    `choose` for the two ways round a relay).
// 3. If only one channel can be direct, it's the one whose interpreter can carry on, and then the
//    first of English, French and the Indigenous language (`other_languages`).
// 4. Whoever has a channel keeps it (`staff`).
// 5. At a change of language, nobody new takes a job from someone who was working, and would be
//    left with none (`keep_at_work`).
// 6. A job goes to whoever has been on air longest (`staff`, by the order of the team).

import ./fatigue { Fatigue }
import ./language { Interpreter, Language, Languages, Mic }
import ./rules

pub data Job { from: Language, into: Language }

// An interpreter at work. It's a relay if `job.from` isn't the speaker's language.
pub data Route { mic: Mic, job: Job }

// Returns the route that feeds a channel.
pub fn route_into(routes: [Route], channel: Language) -> Route? {
  routes.first_where(route => route.job.into == channel)
}

// Returns the route that an interpreter works on.
pub fn route_of(routes: [Route], mic: Mic) -> Route? {
  routes.first_where(route => route.mic == mic)
}

// Whether no interpreter has two routes.
pub spec fn are_distinct(routes: [Route]) -> Bool {
  every i, a in routes, j, b in routes {
    if a.mic == b.mic { i == j }
  }
}

// Whether the team can really work these routes: each has its own interpreter and channel, and
// comes from the speaker or from a direct route.
pub spec fn is_workable(
  routes: [Route],
  channels: Languages,
  spoken: Language,
  team: [Interpreter],
) -> Bool {
  routes.size <= 2
    and every route in routes {
      channels.has(route.job.into) and route.job.into != spoken and is_staffed(route, team)
    }
    and (routes.size == 0 or routes[0].job.from == spoken)
    and if routes.size == 2 {
      routes[0].mic != routes[1].mic
        and routes[0].job.into != routes[1].job.into
        and (routes[1].job.from == spoken or routes[1].job.from == routes[0].job.into)
    }
}

spec fn is_staffed(route: Route, team: [Interpreter]) -> Bool {
  any each in team {
    each.mic == route.mic and each.can_work(route.job.from, route.job.into)
  }
}

// Whether no other use of the team would serve more channels, or as many without a relay.
pub spec fn is_best(
  routes: [Route],
  channels: Languages,
  spoken: Language,
  team: [Interpreter],
) -> Bool {
  every x in Language.all, a in team {
    if channels.has(x) and a.can_work(spoken, x) {
      routes.size >= 1 and every y in Language.all, b in team {
        if channels.has(y) and y != x and y != spoken and b.mic != a.mic {
          (if b.can_work(x, y) { routes.size == 2 })
            and if b.can_work(spoken, y) { routes.size == 2 and routes[1].job.from == spoken }
        }
      }
    }
  }
}

// Returns the routes after something has changed in the room. Of those who are tired and have
// stopped work, it uses as few as will serve the most channels with the fewest relays. Someone
// who's still at work keeps their place in line, since nobody is cut off for being tired.
pub fn reroute(
  channels: Languages,
  spoken: Language,
  on_air: [Interpreter],
  previous: [Route],
  fatigue: Fatigue,
) -> List<Route> {
  claim is_workable(result, channels, spoken, on_air)
  claim is_best(result, channels, spoken, on_air)
  claim if is_new_language(spoken, previous) { rules.keeps_the_work(previous, result, on_air) }

  fit = on_air.filter(each => not is_recovering(each.mic, previous, fatigue))
  recovering = on_air.filter(each => is_recovering(each.mic, previous, fatigue))
  var routes = choose(channels, spoken, fit, previous)

  team = fit + recovering
  if not recovering.is_empty() {
    with_help = choose(channels, spoken, team, previous, to_spare: recovering)
    would_serve = with_help.size > routes.size
    would_end_relay = count_direct(with_help, spoken) > count_direct(routes, spoken)
    if would_serve or would_end_relay { routes = with_help }
  }

  if is_new_language(spoken, previous) { keep_at_work(routes, team, previous) } else { routes }
}

// The first route is always direct, so it says which language the routes were for.
fn is_new_language(spoken: Language, previous: [Route]) -> Bool {
  previous.first() is some(route) and route.job.from != spoken
}

// Offers each job that went to someone new to those who were working, and would be left with none.
// It only changes who does the jobs.
fn keep_at_work(routes: [Route], team: [Interpreter], previous: [Route]) -> List<Route> {
  proved require routes.size <= 2 and are_distinct(routes)
  proved require if routes is [first, second] { first.job != second.job }
  proved require every route in routes { is_staffed(route, team) }

  claim result.size == routes.size and are_distinct(result)
  claim every at, route in result { route.job == routes[at].job and is_staffed(route, team) }
  claim rules.keeps_the_work(previous, result, team)

  var kept = copy routes
  workers = team.filter(each => route_of(previous, each.mic) is not none)
  for at, route in routes {
    if route_of(previous, route.mic) is not none { continue }

    // Whoever has the other job stays there. Someone who gave up the first job may be next in line
    // for the second, so the whole team is asked if no worker can do it.
    busy = kept.first_where(other => other.job != route.job)?.mic
    chosen = staff(route.job, workers, previous, busy) else staff(route.job, team, previous, busy)
    if chosen is some(first_in_line) { kept[at] = first_in_line }
  }

  kept
}

// Whether someone has stopped work, and is still tired.
pub fn is_recovering(mic: Mic, routes: [Route], fatigue: Fatigue) -> Bool {
  route_of(routes, mic) is none and fatigue.is_tired(mic)
}

fn count_at_work(people: [Interpreter], routes: [Route]) -> Int {
  routes.count(route => people.any(each => each.mic == route.mic))
}

pub fn count_direct(routes: [Route], spoken: Language) -> Int {
  routes.count(route => route.job.from == spoken)
}

// Rule 6. How tired someone at work is makes no difference to the next routes.
pub proof fn tiredness_cuts_nobody_off(
  channels: Languages,
  spoken: Language,
  on_air: [Interpreter],
  previous: [Route],
  a: Fatigue,
  b: Fatigue,
) {
  require every each in on_air {
    route_of(previous, each.mic) is not none or a.is_tired(each.mic) == b.is_tired(each.mic)
  }

  claim reroute(channels, spoken, on_air, previous, a)
    == reroute(channels, spoken, on_air, previous, b)
}

// Returns the routes that serve the most channels, with the fewest relays. Among equally good ones,
// it keeps people where `previous` had them, and otherwise prefers the front of `team`. A relay
// goes whichever way round uses fewer of those who are `to_spare`.
pub fn choose(
  channels: Languages,
  spoken: Language,
  team: [Interpreter],
  previous: [Route],
  to_spare: [Interpreter] = [],
) -> List<Route> {
  claim is_workable(result, channels, spoken, team)
  claim is_best(result, channels, spoken, team)

  (first, second) = other_languages(spoken, team, previous)
  to_first = Job { from: spoken, into: first }
  to_second = Job { from: spoken, into: second }

  if channels.has(first) and channels.has(second) {
    if staff_both(to_first, to_second, team, previous) is some(routes) { return routes }

    onward = staff_both(to_first, Job { from: first, into: second }, team, previous)
    if onward is some(routes) and count_at_work(to_spare, routes) == 0 { return routes }

    back = staff_both(to_second, Job { from: second, into: first }, team, previous)
    if with_fewer(to_spare, onward, back) is some(routes) { return routes }
  }

  if channels.has(first) and staff(to_first, team, previous) is some(route) { return [route] }
  if channels.has(second) and staff(to_second, team, previous) is some(route) { return [route] }
  []
}

// Returns whichever routes put fewer of these people to work. The `first` wins a tie.
fn with_fewer(
  people: [Interpreter],
  take first: List<Route>?,
  take second: List<Route>?,
) -> List<Route>? {
  a = first else return second
  b = second else return a
  if count_at_work(people, b) < count_at_work(people, a) { b } else { a }
}

// Returns the two languages that aren't being spoken. The first wins a tie, so if only one
// channel's interpreter can carry on directly, that channel goes first, and doesn't lose them to
// the other.
fn other_languages(
  spoken: Language,
  team: [Interpreter],
  previous: [Route],
) -> (Language, Language) {
  (a, b) = match spoken {
    :english => (Language.french, Language.indigenous)
    :french => (Language.english, Language.indigenous)
    :indigenous => (Language.english, Language.french)
  }

  carrying_on = previous.filter(route => {
    team.any(each => each.mic == route.mic and each.can_work(spoken, route.job.into))
  })

  if route_into(carrying_on, a) is none and route_into(carrying_on, b) is not none {
    (b, a)
  } else {
    (a, b)
  }
}

// Finds a different interpreter for each job. If the first choice for `a` was the only one who
// could do `b`, then choosing for `b` first succeeds whenever anything can.
fn staff_both(a: Job, b: Job, team: [Interpreter], previous: [Route]) -> List<Route>? {
  claim if result is some(routes) {
    routes.size == 2
      and routes[0].job == a
      and routes[1].job == b
      and routes[0].mic != routes[1].mic
      and is_staffed(routes[0], team)
      and is_staffed(routes[1], team)
  }

  claim if result is none {
    every x in team, y in team {
      if x.can_work(a.from, a.into) and y.can_work(b.from, b.into) { x.mic == y.mic }
    }
  }

  for_a = try staff(a, team, previous)
  if staff(b, team, previous, busy: for_a.mic) is some(for_b) { return [for_a, for_b] }

  only_for_b = try staff(b, team, previous)
  [try staff(a, team, previous, busy: only_for_b.mic), only_for_b]
}

// Finds an interpreter for a job, apart from the one who's `busy`. Whoever has the job's channel
// keeps it, and otherwise it goes to the front of `team`.
fn staff(job: Job, team: [Interpreter], previous: [Route], busy: Mic? = none) -> Route? {
  claim if result is some(route) {
    route.job == job and busy != route.mic and is_staffed(route, team)
  }

  claim if result is none {
    every each in team {
      if each.can_work(job.from, job.into) { busy == each.mic }
    }
  }

  first_in_line = try team.first_where(each => can_take(each, job, busy))
  holder = route_into(previous, job.into)?.mic
  chosen =
    team.first_where(each => holder == each.mic and can_take(each, job, busy)) else first_in_line
  Route { mic: chosen.mic, job }
}

fn can_take(who: Interpreter, job: Job, busy: Mic?) -> Bool {
  who.can_work(job.from, job.into) and busy != who.mic
}
