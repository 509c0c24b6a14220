// Lets interpreters finish their sentences, which delays the jobs that need them or their channels.
// This is the second step of a plan.

import ./finishing { Finishing }
import ./finishing_proofs { has_channels_for, has_seats_for, shows_started }
import ./finishing_rules
import ./language { Language, Mic }
import ./plan { Countdown, Feed, Plan, Seat }
import ./routing { Route, route_into }

// Gives those who are finishing their channels, and holds back the jobs that have to wait for them.
pub fn follow_finishing(edit plan: Plan, routes: [Route], finishing: Finishing) {
  spec finishers = finishing.finishers

  proved require has_channels_for(plan, routes) and has_seats_for(plan, routes)
  proved require every each in finishers {
    any seat in plan.seats { seat.mic == each.mic }
  }

  // Nobody is played an interpretation of a language that they understand.
  proved require every each in finishers, seat in plan.seats, route in routes {
    if seat.mic == each.mic and seat.hears == route.mic { each.job.from != route.job.from }
  }

  claim finishing_rules.only_delays(plan, old plan)
  claim finishing_rules.plays_each_finisher(plan, finishers)
  claim finishing_rules.shows_each_finisher(plan, finishers, finishing.allowance)
  claim finishing_rules.waits_when_needed(plan, old plan, finishers)
  claim finishing_rules.headsets_follow_finishing(plan, old plan, finishers)
  claim finishing_rules.plays_floor_direct_or_finishing(plan)
  claim finishing_rules.reaches_floor_in_three(plan)
  claim shows_started(plan, routes, finishing)

  if finishing.finishers.is_empty() { return }

  spec plain = plan
  prove every each in finishers {
    finishing.of(each.mic) == each and finishing.on(each.job.into) == each
  }

  proof finishing_proofs.the_held_back_go_unheard(plain, routes, finishing)
  plan.channels = [
    delayed_feed(plan, :english, routes, finishing),
    delayed_feed(plan, :french, routes, finishing),
    delayed_feed(plan, :indigenous, routes, finishing),
  ]

  prove finishing_rules.waits_when_needed(plan, plain, finishers)
  prove every route in routes {
    if route_into(routes, route.job.from) is none and finishing.can_be_heard(route) {
      plan.channels[Int(route.job.into)] is :direct(mic) | :finishing(mic) and mic == route.mic
    }
  }

  plan.seats = plan.seats.map(seat => Seat {
    ..seat,
    hears: delayed_headset(plan, seat, routes, finishing),
    finishing: finishing.of(seat.mic)
      .map(each => Countdown { channel: each.job.into, time_left: each.time_left }),
  })

  proof finishing_proofs.finishing_makes_no_loop(plan, plain, routes, finishing)
}

fn delayed_feed(plan: Plan, channel: Language, routes: [Route], finishing: Finishing) -> Feed {
  if finishing.on(channel) is some(finisher) { return :finishing(finisher.mic) }
  if route_into(routes, channel) is some(route) and not finishing.has_started(route, routes) {
    return :unserved(:waiting)
  }

  plan.channels[Int(channel)]
}

pub fn delayed_headset(plan: Plan, seat: Seat, routes: [Route], finishing: Finishing) -> Mic? {
  if finishing.of(seat.mic)?.source is some(source) { return source }

  is_held_back = routes.any(route => seat.hears == route.mic and not finishing.can_be_heard(route))
  if is_held_back { plan.floor } else { seat.hears }
}
