// Finds someone to relieve each tired interpreter who's at work.

import ./fatigue { Fatigue }
import ./language { Interpreter, Language, Languages, Mic }
import ./relief_proofs { has_spare_partner, is_routed }
import ./routing { Job, Route, is_recovering, route_into, route_of }
import ./rules
import ./trial { loses_no_channel, try_swap }

// The tired interpreter should switch off once the partner is on.
pub data Swap { tired: Mic, partner: Interpreter }

// All that routing depends on, so that a swap can be tried out before anyone is asked to make it.
pub data Booths {
  offered: Languages,
  spoken: Language,
  on_air: [Interpreter],
  routes: [Route],
  fatigue: read Fatigue,
}

// Whether someone is at work and tired.
pub spec fn Booths.is_due(self, mic: Mic) -> Bool {
  @fatigue.is_tired(mic) and any route in @routes { route.mic == mic }
}

// Whether nobody is in two swaps.
pub spec fn are_separate(swaps: [Swap]) -> Bool {
  every i, a in swaps, j, b in swaps {
    if a.tired == b.tired or a.partner.mic == b.partner.mic { i == j }
  }
}

// Returns a channel that needs an interpreter, and has none.
pub fn Booths.gap(self) -> Language? {
  Language.all.first_where(channel => {
    @offered.has(channel) and channel != @spoken and route_into(@routes, channel) is none
  })
}

// Whether someone can do a route's job, and isn't passed over for it.
pub spec fn Booths.could_relieve(self, route: Route, who: Interpreter) -> Bool {
  who.can_work(route.job.from, route.job.into)
    and not (@gap() is some(gap) and rules.would_need_both(route.mic, route.job, who, gap, @on_air))
}

// Whether a route's interpreter has a swap with a partner who can do their job, or else all of
// their spare partners are passed over or in other swaps.
pub spec fn Booths.is_seen_to(self, route: Route, willing: [Interpreter], swaps: [Swap]) -> Bool {
  (any swap in swaps {
    swap.tired == route.mic and swap.partner.can_work(route.job.from, route.job.into)
  })
    or every each in willing {
      if @could_relieve(route, each) and route_of(@routes, each.mic) is none {
        any swap in swaps { swap.partner.mic == each.mic }
      }
    }
}

// Pairs the tired with some of the `willing`, who are listed in the order to ask them.
pub fn Booths.swaps(self, willing: [Interpreter]) -> List<Swap> {
  proved require routing.are_distinct(@routes)

  claim every swap in result { @is_due(swap.tired) and willing.has(swap.partner) }
  claim are_separate(result)
  claim if is_routed(self, willing) {
    every swap in result { loses_no_channel(self, swap) }
  }

  claim every route in @routes {
    if @fatigue.is_tired(route.mic) { @is_seen_to(route, willing, result) }
  }

  spare = willing.filter(each => route_of(@routes, each.mic) is none)

  // Whoever has fewer partners chooses first, so as not to lose their only one to someone who had a
  // choice. After that, it's whoever has worked longer. The channel settles a tie, since the
  // routes' own order can change in the middle of a swap.
  tired = @routes
    .filter(route => @fatigue.is_tired(route.mic))
    .sorted_by(
      route => (@partners(route, spare).size, -@fatigue.worked(route.mic), Int(route.job.into))
    )

  var swaps = List<Swap>()
  prove every i, a in tired, j, b in tired {
    if a.mic == b.mic { i == j }
  }

  for at, route in tired {
    // Each swap so far pairs someone tired with a spare partner, who needs no trial.
    invariant every swap in swaps { @is_due(swap.tired) and willing.has(swap.partner) }
    invariant every swap in swaps {
      any done in tired[..at] { done.mic == swap.tired }
    }

    invariant every swap in swaps { has_spare_partner(self, swap) }
    invariant every done in tired[..at] { @is_seen_to(done, willing, swaps) }

    if @best_partner(route, unasked(spare, swaps)) is some(partner) {
      swaps.push(Swap { tired: route.mic, partner })
    }
  }

  for route in tired {
    // A stand-in is one of the willing too, and has been tried out.
    invariant every swap in swaps { @is_due(swap.tired) and willing.has(swap.partner) }

    if swaps.any(swap => swap.tired == route.mic) { continue }
    if @stand_in(route, unasked(willing, swaps), swaps) is some(partner) {
      swaps.push(Swap { tired: route.mic, partner })
    }
  }

  swaps
}

fn unasked(people: [Interpreter], swaps: [Swap]) -> List<Interpreter> {
  people.filter(each => swaps.all(swap => swap.partner.mic != each.mic))
}

// Returns those who could take over a route at once. While a channel is unserved, a partner's
// switching on may put one of the two there, and then it takes a third to keep both channels. If
// there's no third, that partner is passed over.
fn Booths.partners(self, route: Route, spare: [Interpreter]) -> List<Interpreter> {
  claim every each in result { spare.has(each) and @could_relieve(route, each) }
  claim every each in spare {
    if @could_relieve(route, each) { result.has(each) }
  }

  Job { from, into } = route.job
  able = spare.filter(each => each.can_work(from, into))

  // Nobody is passed over if every channel is served, or if there's a third.
  gap = @gap() else return able
  has_third = @on_air.any(each => {
    each.mic != route.mic and (each.can_work(from, into) or each.can_work(gap, into))
  })

  if has_third { return able }

  // Everyone is passed over if someone on air could move to the gap once a partner was on.
  if @on_air.any(each => each.can_work(from, gap)) { return [] }

  // Otherwise it's just those who could serve the gap themselves.
  able.filter(each => not each.can_work(from, gap))
}

// A partner who's on air already comes first, since routing will give them the channel. Next is one
// who can also work the other way when the language changes. Ties go to the front of `spare`.
fn Booths.best_partner(self, route: Route, spare: [Interpreter]) -> Interpreter? {
  claim match result {
    some(partner) => spare.has(partner) and @could_relieve(route, partner)
    none => every each in spare { not @could_relieve(route, each) }
  }

  @partners(route, spare).min_by(each => {
    if @on_air.has(each) {
      0
    } else if each.can_work(route.job.into, route.job.from) {
      1
    } else {
      2
    }
  })
}

// When no partner is spare, the channel might still be kept by a relay, or by moving the other
// channel's interpreter. Returns who would get it, or else who has to switch on first.
fn Booths.stand_in(self, route: Route, free: [Interpreter], agreed: [Swap]) -> Interpreter? {
  claim if result is some(partner) {
    free.has(partner) and loses_no_channel(self, Swap { tired: route.mic, partner })
  }

  leaving = agreed.map(swap => swap.tired) + [route.mic]
  staying = (@on_air + agreed.map(swap => swap.partner)).filter(each => {
    not leaving.has(each.mic) and not is_recovering(each.mic, @routes, @fatigue)
  })

  with_help = routing.choose(@offered, @spoken, staying + free, @routes)
  if with_help.size < @routes.size { return none }

  as_they_are = routing.choose(@offered, @spoken, staying, @routes)
  for proposed in as_they_are.sorted_by(each => each.job.into != route.job.into) + with_help {
    partner = free.first_where(each => each.mic == proposed.mic) else continue

    // The other booth may swap first, or may not swap at all.
    swap = Swap { tired: route.mic, partner }
    if try_swap(self, swap) is not :harmless { continue }
    if agreed.is_empty() or try_swap(self, swap, earlier: agreed) is :harmless { return partner }
  }

  none
}
