// Who is finishing a sentence, after their language has left the floor or they've lost their
// channel. Routing knows nothing of this, so finishing can only delay a job.

import ./finishing_rules
import ./language { Language, Mic }
import ./room { Room }
import ./routing { Job, Route, route_into, route_of }

pub const longest_allowance = 60s

pub data Finisher {
  mic: Mic,
  // The job that they had. They keep its channel.
  job: Job,
  // The language that had the floor when they began.
  language: Language,
  // Whom a relay interpreter goes on hearing. It's none once that source has stopped finishing.
  source: Mic?,
  // This includes the source's time.
  time_left: Duration,
}

pub type Finishing { pub readonly allowance: Duration, pub readonly finishers: List<Finisher> }
  claim 0s <= @allowance <= longest_allowance
  // A channel has one finisher at most, and a finisher has one channel.
  claim every i, a in @finishers, j, b in @finishers {
    if a.mic == b.mic or a.job.into == b.job.into { i == j }
  }
  claim every each in @finishers { has_right_time(each, @finishers, @allowance) }

// A relay with a source has one allowance more than that source, who is finishing the same language
// directly. Anyone else has one at most.
spec fn has_right_time(finisher: Finisher, finishers: [Finisher], allowance: Duration) -> Bool {
  if finisher.source is none { return 0s < finisher.time_left <= allowance }

  any source in finishers {
    finisher.source == source.mic
      and source.source is none
      and source.language == finisher.language
      and source.job.from == finisher.language
      and finisher.time_left == source.time_left + allowance
  }
}

pub fn Finishing.new(allowance: Duration) -> Finishing {
  proved require 0s <= allowance <= longest_allowance

  Finishing { allowance, finishers: [] }
}

pub fn Finishing.of(self, mic: Mic) -> Finisher? { @finishers.first_where(each => each.mic == mic) }

pub fn Finishing.on(self, channel: Language) -> Finisher? {
  @finishers.first_where(each => each.job.into == channel)
}

// Whether one of the `routes` has started, or else is waiting.
pub fn Finishing.has_started(self, route: Route, routes: [Route]) -> Bool {
  if @of(route.mic) is not none or @on(route.job.into) is not none { return false }

  source = route_into(routes, route.job.from) else return true
  @can_be_heard(source)
}

// Whether a direct interpreter is on their job's channel, and isn't finishing some other language.
pub fn Finishing.can_be_heard(self, direct: Route) -> Bool {
  match @of(direct.mic) {
    some(finisher) => finisher.job.into == direct.job.into and finisher.language == direct.job.from
    none => @on(direct.job.into) is none
  }
}

// Whether each route has its own interpreter and channel, and comes from the language or from a
// direct route.
pub spec fn are_routes_for(language: Language, routes: [Route]) -> Bool {
  routes.size <= 2
    and (every i, a in routes, j, b in routes {
      if a.mic == b.mic or a.job.into == b.job.into { i == j }
    })
    and every route in routes {
      route.job.into != language and match route_into(routes, route.job.from) {
        some(source) => source.job.from == language
        none => route.job.from == language
      }
    }
}

// Whether `after` has those who are finishing now, and a finisher for each job that has started.
pub spec fn Finishing.begins_as(
  self,
  language: Language,
  routes: [Route],
  after: [Finisher],
) -> Bool {
  (every each in @finishers { after.has(each) })
    and (every route in routes {
      if @allowance > 0s and @has_started(route, routes) {
        after.has(finisher_for(route, language, routes, @allowance))
      }
    })
    and every each in after {
      @finishers.has(each) or any route in routes {
        @has_started(route, routes) and each == finisher_for(route, language, routes, @allowance)
      }
    }
}

// Whether nobody is finishing the language on a channel where they have its job.
pub spec fn Finishing.has_nobody_due_back(self, language: Language, routes: [Route]) -> Bool {
  every each in @finishers, route in routes {
    if route.mic == each.mic and route.job.into == each.job.into { each.language != language }
  }
}

// Lets everyone who was interpreting a language finish it. The `routes` are those that it had.
pub fn Finishing.begin(edit self, language: Language, routes: [Route]) {
  proved require are_routes_for(language, routes)

  // So a relay that has started has a source who begins finishing with it.
  proved require @has_nobody_due_back(language, routes)

  claim (old self).begins_as(language, routes, @finishers)
  claim every each in @finishers {
    (old @finishers).has(each)
      or (each.language == language and routes.has(Route { mic: each.mic, job: each.job }))
  }

  claim every each in @finishers, source in old @finishers {
    if each.source == source.mic { (old @finishers).has(each) }
  }

  if @allowance == 0s { return }

  started = routes.filter(route => @has_started(route, routes))
  allowance = @allowance
  @finishers.append(started.map(route => finisher_for(route, language, routes, allowance)))
}

pub fn finisher_for(
  route: Route,
  language: Language,
  routes: [Route],
  allowance: Duration,
) -> Finisher {
  source = route_into(routes, route.job.from)?.mic
  time_left = if source is none { allowance } else { allowance * 2 }
  Finisher { mic: route.mic, job: route.job, language, source, time_left }
}

// Whether `after` has just those who stay, with their time.
pub spec fn Finishing.follows_as(self, room: Room, routes: [Route], after: [Finisher]) -> Bool {
  (every each in after {
    any was in @finishers { was.mic == each.mic and was.job == each.job }
  })
    and every was in @finishers {
      if was.stays(room, routes) {
        finishing_rules.goes_on(was, @allowance, after)
      } else {
        not finishing_rules.is_finishing(after, was.mic)
      }
    }
}

// Ends the finishing of those who have gone off air, or are back at work on the new `routes`.
pub fn Finishing.follow(edit self, room: Room, routes: [Route]) {
  claim (old self).follows_as(room, routes, @finishers)
  claim every each in @finishers { each.stays(room, routes) }

  @finishers = release_relays(@finishers.filter(each => each.stays(room, routes)), @allowance)
}

pub fn Finisher.stays(self, room: Room, routes: [Route]) -> Bool {
  is_back_at_work =
    room.floor_language() == @language and route_of(routes, @mic)?.job.into == @job.into
  room.on_air.any(who => who.mic == @mic) and not is_back_at_work
}

pub fn Finishing.end(edit self, mic: Mic) {
  claim every each in @finishers {
    each.mic != mic and finishing_rules.is_finishing(old @finishers, each.mic)
  }

  claim every was in old @finishers {
    was.mic == mic or finishing_rules.goes_on(was, @allowance, @finishers)
  }

  @finishers = release_relays(@finishers.filter(each => each.mic != mic), @allowance)
}

pub fn Finishing.pass(edit self, elapsed: Duration) {
  proved require elapsed >= 0s

  claim if elapsed == 0s { identical(self, old self) }
  claim finishing_rules.counts_down(elapsed, old @finishers, @finishers)

  if elapsed == 0s { return }

  staying = @finishers
    .filter(each => each.time_left > elapsed)
    .map(each => Finisher { ..each, time_left: each.time_left - elapsed })

  @finishers = release_relays(staying, @allowance)
}

// A relay whose source isn't `staying` has one allowance from when the source stopped. Some of that
// has gone already if the source's time ran out partway through a step.
fn release_relays(staying: [Finisher], allowance: Duration) -> List<Finisher> {
  staying.map(each => {
    if each.source is none or staying.any(other => each.source == other.mic) { return each }
    Finisher { ..each, source: none, time_left: min(each.time_left, allowance) }
  })
}
