// Terms and lemmas that lead from what finishing.stet and delay.stet do to what
// finishing_rules.stet asks. In them, `plain` is the plan with no allowance, and `begun` is who's
// finishing once the event's new finishers have been added.

import ./delay { delayed_headset }
import ./event_rules { follows_on_air }
import ./finishing { Finisher, Finishing, are_routes_for, finisher_for }
import ./finishing_rules {
  begins_rightly, ends_rightly, can_finish, is_displaced, is_finishing, is_new,
}
import ./language { Language, Languages }
import ./plan { Plan }
import ./room { Event, Room }
import ./routing { Route, route_into, route_of }

// Whether the channels are those of these routes, with nothing delayed.
pub spec fn has_channels_for(plan: Plan, routes: [Route]) -> Bool {
  (every route in routes {
    route_into(routes, route.job.into) == route and route_of(routes, route.mic) == route
  })
    and every channel in Language.all {
      usual = plan.channels[Int(channel)]
      match route_into(routes, channel) {
        some(route) if route_into(routes, route.job.from) is none => usual == :direct(route.mic)
        some(route) => usual == :relay(route.mic)
        none => usual is :unserved(_) or (usual is :floor(mic) and plan.floor == mic)
      }
    }
}

// Whether the seats are too.
pub spec fn has_seats_for(plan: Plan, routes: [Route]) -> Bool {
  (every i, a in plan.seats, j, b in plan.seats {
    if a.mic == b.mic { i == j }
  })
    and (every route in routes {
      any seat in plan.seats { seat.mic == route.mic }
    })
    and every seat in plan.seats {
      seat.finishing is none
        and plan.floor != seat.mic
        and seat.job == route_of(routes, seat.mic)?.job
        and (if seat.job is some(job) {
          seat.hears == (route_into(routes, job.from)?.mic else plan.floor)
        })
        and (seat.hears == plan.floor or any route in routes {
          seat.hears == route.mic and route_into(routes, route.job.from) is none
        })
    }
}

// Whether the channels show an interpreter at work exactly where a job has started.
pub spec fn shows_started(plan: Plan, routes: [Route], finishing: Finishing) -> Bool {
  every channel in Language.all {
    feed = plan.channels[Int(channel)]
    match route_into(routes, channel) {
      some(route) if finishing.has_started(route, routes) => {
        feed
          == if route_into(routes, route.job.from) is none {
            :direct(route.mic)
          } else {
            :relay(route.mic)
          }
      }
      else => feed is not :direct(_) | :relay(_)
    }
  }
}

// The jobs that had started are the ones that the plan showed on the channels, and those who stay
// finishing are the ones who were displaced.
pub proof fn the_displaced_begin(
  shown: Plan,
  had_floor: Language?,
  old_routes: [Route],
  room: Room,
  routes: [Route],
  before: Finishing,
  begun: Finishing,
  after: Finishing,
) {
  require before.allowance == begun.allowance and begun.follows_as(room, routes, after.finishers)
  require routing.are_distinct(routes) and match had_floor {
    some(language) => {
      are_routes_for(language, old_routes)
        and before.begins_as(language, old_routes, begun.finishers)
        and before.has_nobody_due_back(language, old_routes)
    }
    none => begun.finishers == before.finishers
  }

  spec is_shown = had_floor is none or shows_started(shown, old_routes, before)
  claim if is_shown {
    begins_rightly(
      shown, had_floor, room, routes, before.allowance, before.finishers, after.finishers,
    )
  }

  language = had_floor else return
  if not is_shown { return }

  prove every route in old_routes { route_into(old_routes, route.job.into) == route }
  prove every route in old_routes {
    if before.has_started(route, old_routes) {
      finisher_for(route, language, old_routes, before.allowance).stays(room, routes)
        == is_displaced(route.job.into, shown, had_floor, room, routes)
    }
  }

  prove every route in old_routes, source in old_routes {
    if before.has_started(route, old_routes) and source.job.into == route.job.from {
      before.has_started(source, old_routes)
    }
  }

  prove every route in old_routes {
    if before.allowance > 0s and before.has_started(route, old_routes) {
      is_finishing(after.finishers, route.mic)
        == is_displaced(route.job.into, shown, had_floor, room, routes)
    }
  }

  prove every route in old_routes, now in after.finishers {
    if before.has_started(route, old_routes) and now.mic == route.mic {
      now.job == route.job and is_new(now, shown, had_floor, room, routes, before.allowance)
    }
  }
}

// Rule 10. Anyone who isn't displaced still has their job, and the rest begin finishing.
pub proof fn nobody_is_cut_off(
  shown: Plan,
  next: Plan,
  had_floor: Language?,
  room: Room,
  routes: [Route],
  before: [Finisher],
  after: Finishing,
) {
  spec allowance = after.allowance

  require allowance > 0s and routing.are_distinct(routes)
  require every channel in Language.all {
    if shown.floor is not none and shown.channels[Int(channel)] is :direct(_) | :relay(_) {
      had_floor is not none
    }
  }

  require finishing_rules.plays_each_finisher(next, after.finishers)
  require finishing_rules.shows_each_finisher(next, after.finishers, allowance)
  require every seat in next.seats {
    if room.spoken is not none { seat.job == route_of(routes, seat.mic)?.job }
  }

  claim if begins_rightly(shown, had_floor, room, routes, allowance, before, after.finishers) {
    finishing_rules.cuts_nobody_off(shown, next, room, allowance)
  }
}

pub proof fn those_who_stay_can_finish(
  event: Event,
  offered: Languages,
  old_room: Room,
  room: Room,
  routes: [Route],
  begun: Finishing,
  after: Finishing,
) {
  require follows_on_air(old_room, event, room)
    and event_rules.refusal(offered, old_room, event) is none
  require every each in begun.finishers { can_finish(each, offered, old_room) }
  require begun.follows_as(room, routes, after.finishers)

  claim every each in after.finishers { can_finish(each, offered, room) }
  claim every each in begun.finishers {
    room.on_air.any(who => who.mic == each.mic)
      == not (event is :interpreter_off(mic) | :left(mic) and mic == each.mic)
  }
}

// Someone who was finishing already only stops in one of the rule's ways.
pub proof fn only_the_ended_stop(
  event: Event,
  room: Room,
  routes: [Route],
  before: Finishing,
  begun: Finishing,
  after: Finishing,
) {
  require event is not :finished(_) and routing.are_distinct(routes)
  require before.allowance == begun.allowance and begun.follows_as(room, routes, after.finishers)
  require every each in before.finishers { begun.finishers.has(each) }
  require every each in begun.finishers {
    room.on_air.any(who => who.mic == each.mic)
      == not (event is :interpreter_off(mic) | :left(mic) and mic == each.mic)
  }

  require every each in begun.finishers, source in before.finishers {
    if each.source == source.mic { before.finishers.has(each) }
  }

  claim ends_rightly(event, room, routes, before.allowance, before.finishers, after.finishers)
}

// The code's test of who can be heard agrees with the rule's.
pub proof fn the_held_back_go_unheard(plain: Plan, routes: [Route], finishing: Finishing) {
  spec finishers = finishing.finishers

  require has_channels_for(plain, routes) and has_seats_for(plain, routes)

  claim every route in routes {
    any seat in plain.seats { seat.mic == route.mic and seat.job == route.job }
  }

  claim every route in routes {
    if finishing.can_be_heard(route) {
      not finishing_rules.is_held_back(route.mic, plain, finishers)
    }
  }

  claim every route in routes {
    if not finishing.can_be_heard(route) {
      finishing_rules.is_held_back(route.mic, plain, finishers)
    }
  }
}

// Rule 1. The longest chains pass through one finishing relay and one direct interpreter.
pub proof fn finishing_makes_no_loop(
  plan: Plan,
  plain: Plan,
  routes: [Route],
  finishing: Finishing,
) {
  spec finishers = finishing.finishers

  require has_channels_for(plain, routes) and has_seats_for(plain, routes)
  require every each in finishers, seat in plain.seats, route in routes {
    if seat.mic == each.mic and seat.hears == route.mic { each.job.from != route.job.from }
  }

  require plan.floor == plain.floor and every seat in plan.seats {
    any usual in plain.seats {
      usual.mic == seat.mic and seat.hears == delayed_headset(plain, usual, routes, finishing)
    }
  }

  claim finishing_rules.reaches_floor_in_three(plan)
  claim every seat in plan.seats {
    seat.hears == plan.floor
      or (any source in finishers { seat.hears == source.mic })
      or any route in routes {
        seat.hears == route.mic
          and route_into(routes, route.job.from) is none
          and finishing.can_be_heard(route)
      }
  }

  prove every seat in plan.seats {
    seat.hears == plan.floor
      or (any relay in finishers, source in finishers {
        relay.mic == seat.mic
          and seat.hears == source.mic
          and relay.source == source.mic
          and source.source is none
          and source.job.from == relay.language
      })
      or any route in routes, usual in plain.seats {
        usual.mic == seat.mic
          and usual.hears == route.mic
          and seat.hears == route.mic
          and route_into(routes, route.job.from) is none
          and finishing.can_be_heard(route)
      }
  }

  prove every a in finishers, b in finishers {
    if a.source is not none and b.source is not none { a.source == b.source }
  }

  // A relay's source is finishing directly, so anyone they hear is interpreting some other
  // language.
  prove every relay in finishers, seat in plan.seats {
    if relay.source == seat.mic and seat.hears != plan.floor {
      any route in routes {
        seat.hears == route.mic
          and route_into(routes, route.job.from) is none
          and finishing.can_be_heard(route)
          and route.job.from != relay.language
      }
    }
  }

  prove every relay in finishers, b in plan.seats, c in plan.seats {
    if relay.source == b.mic and b.hears == c.mic { c.hears == plan.floor }
  }

  // A direct interpreter who can be heard only hears a source who understands the speaker.
  prove every route in routes, relay in finishers, seat in plan.seats {
    if route_into(routes, route.job.from) is none
        and finishing.can_be_heard(route)
        and relay.mic == route.mic
        and relay.source == seat.mic {
      seat.hears == plan.floor
    }
  }

  prove every route in routes, b in plan.seats, c in plan.seats {
    if route_into(routes, route.job.from) is none
        and finishing.can_be_heard(route)
        and b.mic == route.mic
        and b.hears == c.mic {
      c.hears == plan.floor
    }
  }
}
