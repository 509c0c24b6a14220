// Why a spare partner who isn't passed over needs no trial before they're named.

import ./language { Interpreter, Language }
import ./relief { Booths, Swap }
import ./routing { Route, is_best, is_workable, route_into, route_of }

// Whether the routes are the best that those on air can work, and no two of them or the `others`
// share a microphone.
pub spec fn is_routed(booths: Booths, others: [Interpreter]) -> Bool {
  is_workable(booths.routes, booths.offered, booths.spoken, booths.on_air)
    and is_best(booths.routes, booths.offered, booths.spoken, booths.on_air)
    and every a in booths.on_air, b in booths.on_air + others {
      if a.mic == b.mic { a == b }
    }
}

// Whether the partner has no job, can do the tired interpreter's, and isn't passed over.
pub spec fn has_spare_partner(booths: Booths, swap: Swap) -> Bool {
  route_of(booths.routes, swap.partner.mic) is none and any route in booths.routes {
    route.mic == swap.tired and booths.could_relieve(route, swap.partner)
  }
}

// `on_air` and `both_on` are the team and its routes once the partner is on, and `staying` and
// `after` once the tired interpreter is off. It makes no difference how routing settles a tie.
pub proof fn a_spare_partner_keeps_every_channel(
  booths: Booths,
  swap: Swap,
  on_air: [Interpreter],
  both_on: [Route],
  staying: [Interpreter],
  after: [Route],
) {
  spec offered = booths.offered
  spec spoken = booths.spoken

  require on_air.has(swap.partner) and every each in booths.on_air { on_air.has(each) }
  require every each in on_air { each == swap.partner or booths.on_air.has(each) }
  require every each in on_air { each.mic == swap.tired or staying.has(each) }
  require every each in staying { on_air.has(each) }
  require is_workable(both_on, offered, spoken, on_air)
  require is_workable(after, offered, spoken, staying) and is_best(after, offered, spoken, staying)

  spec is_spare = is_routed(booths, [swap.partner]) and has_spare_partner(booths, swap)
  claim if is_spare {
    every route in booths.routes { route_into(after, route.job.into) is not none }
  }

  claim if is_spare {
    every route in both_on { route_into(after, route.job.into) is not none }
  }

  if not is_spare { return }
  prove staying.has(swap.partner)
  prove if booths.routes.size == 2 { after.size == 2 }
  prove after.size >= 1
  if after.size == 2 { return }

  // Only one channel can be served, so it's the same one throughout.
  prove booths.routes.size == 1 and booths.could_relieve(booths.routes[0], swap.partner)
  prove every each in on_air, channel in Language.all {
    if offered.has(channel) and each.can_work(spoken, channel) {
      channel == booths.routes[0].job.into
    }
  }

  prove after[0].job.into == booths.routes[0].job.into
  prove both_on.size <= 1
}
