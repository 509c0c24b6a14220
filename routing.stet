// Decides which interpreter works on which channel.
//
// With three languages, at most two channels need interpreting. So there are only a few shapes that
// an answer can have, and trying them from best to worst finds the best one.

import ./language { Interpreter, Language, Languages, Mic }

pub data Job { from: Language, into: Language }

// An interpreter at work. It's a relay if `job.from` isn't the speaker's language.
pub data Route { mic: Mic, job: Job }

// Returns the route that feeds a channel.
pub fn route_into(routes: [Route], channel: Language) -> Route? {
  routes.first_where(route => route.job.into == channel)
}

// Returns the route that an interpreter works on.
pub fn route_of(routes: [Route], mic: Mic) -> Route? {
  routes.first_where(route => route.mic == mic)
}

// Returns the routes that serve the most channels, with the fewest relays. Among equally good ones,
// it keeps people where `previous` had them, and otherwise prefers the front of `team`.
pub fn choose(
  channels: Languages,
  spoken: Language,
  team: [Interpreter],
  previous: [Route],
) -> List<Route> {
  (first, second) = other_languages(spoken, previous)
  to_first = Job { from: spoken, into: first }
  to_second = Job { from: spoken, into: second }

  if channels.has(first) and channels.has(second) {
    if staff_both(to_first, to_second, team, previous) is some(routes) { return routes }

    onward = Job { from: first, into: second }
    if staff_both(to_first, onward, team, previous) is some(routes) { return routes }

    back = Job { from: second, into: first }
    if staff_both(to_second, back, team, previous) is some(routes) { return routes }
  }

  if channels.has(first) and staff(to_first, team, previous) is some(route) { return [route] }
  if channels.has(second) and staff(to_second, team, previous) is some(route) { return [route] }
  []
}

// Returns the two languages that aren't being spoken. The first wins a tie, so a channel that alone
// was direct goes first, and doesn't lose its interpreter to the other.
fn other_languages(spoken: Language, previous: [Route]) -> (Language, Language) {
  (a, b) = match spoken {
    :english => (Language.french, Language.indigenous)
    :french => (Language.english, Language.indigenous)
    :indigenous => (Language.english, Language.french)
  }

  was_a_direct = previous.any(route => route.job == Job { from: spoken, into: a })
  was_b_direct = previous.any(route => route.job == Job { from: spoken, into: b })
  if was_b_direct and not was_a_direct { (b, a) } else { (a, b) }
}

// Finds a different interpreter for each job. If the first choice for `a` was the only one who
// could do `b`, then choosing for `b` first succeeds whenever anything can.
fn staff_both(a: Job, b: Job, team: [Interpreter], previous: [Route]) -> List<Route>? {
  for_a = try staff(a, team, previous, other: b)
  if staff(b, team, previous, busy: for_a.mic) is some(for_b) { return [for_a, for_b] }

  only_for_b = try staff(b, team, previous)
  [try staff(a, team, previous, busy: only_for_b.mic), only_for_b]
}

// Finds an interpreter for a job, apart from the one who's `busy`. Whoever has the job's channel
// keeps it, and whoever has the `other` job's channel is only moved as a last resort.
fn staff(
  job: Job,
  team: [Interpreter],
  previous: [Route],
  busy: Mic? = none,
  other: Job? = none,
) -> Route? {
  able = team.filter(each => each.can_work(job.from, job.into) and busy != each.mic)
  chosen = try able.min_by(each => match route_of(previous, each.mic) {
    some(route) if route.job.into == job.into => 0
    some(route) if other?.into == route.job.into => 2
    else => 1
  })

  Route { mic: chosen.mic, job }
}
