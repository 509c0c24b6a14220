// Works out what to ask of each interpreter. A prompt is only advice, and never changes a route.

import ./event_rules { is_seated }
import ./fatigue { Fatigue }
import ./language { Interpreter, Language, Languages, Mic }
import ./relief { Booths, Swap }
import ./relief_proofs
import ./room { Room }
import ./routing { Route, count_direct, route_of }
import ./rules
import ./trial { Trial, loses_no_channel }

// What to show on an interpreter's console.
pub type Prompt =
  | nothing
  // You're tired. Switch off once this partner is on.
  | hand_over_to(Mic)
  // This partner is tired. Switch on.
  | take_over_from(Mic)
  // You're tired, and no partner is free to take over, even once those who are called are on.
  | no_relief
  // Switch on, to serve a language that's unserved or to replace a relay.
  | go_on_air
  // You're tired, and relief is coming, once those who are called on air are on. Stay on air.
  | relief_coming

// Who is being asked for what.
pub data Prompts {
  // Those who are tired and have a job.
  tired: List<Mic> = [],
  swaps: List<Swap> = [],
  // Those who are off air, and would serve a language or end a relay.
  called: List<Mic> = [],
  // Those who would have a swap, once everyone who's called on air had switched on.
  relieved_soon: List<Mic> = [],
}

pub fn Prompts.of(self, mic: Mic) -> Prompt {
  if @swaps.first_where(swap => swap.tired == mic) is some(swap) {
    return :hand_over_to(swap.partner.mic)
  }

  if @swaps.first_where(swap => swap.partner.mic == mic) is some(swap) {
    return :take_over_from(swap.tired)
  }

  if @tired.has(mic) {
    return if @relieved_soon.has(mic) { :relief_coming } else { :no_relief }
  }

  if @called.has(mic) { :go_on_air } else { :nothing }
}

// Whether a channel needs an interpreter, and has none.
spec fn is_gap(language: Language, offered: Languages, room: Room, routes: [Route]) -> Bool {
  room.spoken is some(spoken)
    and offered.has(language)
    and language != spoken
    and every route in routes { route.job.into != language }
}

pub fn prompts(offered: Languages, room: Room, routes: [Route], fatigue: Fatigue) -> Prompts {
  proved require routing.are_distinct(routes)
  proved require every route in routes { room.spoken is not none and is_seated(room, route.mic) }
  proved require if room.spoken is some(spoken) {
    routing.is_workable(routes, offered, spoken, room.on_air)
      and routing.is_best(routes, offered, spoken, room.on_air)
  }

  claim every mic: Mic {
    (result.of(mic) is :hand_over_to(_) | :no_relief | :relief_coming)
      == (fatigue.is_tired(mic) and any route in routes { route.mic == mic })
  }

  claim every mic: Mic {
    if result.of(mic) is :take_over_from(_) | :go_on_air { not fatigue.is_tired(mic) }
  }

  claim every a: Mic, b: Mic {
    (result.of(a) == :hand_over_to(b)) == (result.of(b) == :take_over_from(a))
  }

  claim every mic: Mic {
    if result.of(mic) is :hand_over_to(other) | :take_over_from(other) { is_seated(room, other) }
  }

  claim every route in routes, each in room.interpreters {
    if fatigue.is_tired(route.mic)
        and each.can_work(route.job.from, route.job.into)
        and route_of(routes, each.mic) is none
        and not fatigue.is_tired(each.mic) {
      result.of(each.mic) is :take_over_from(_)
        or (any gap in Language.all {
          is_gap(gap, offered, room, routes)
            and (result.of(each.mic) is :go_on_air
              or rules.would_need_both(route.mic, route.job, each, gap, room.on_air))
        })
        or any partner in room.interpreters {
          result.of(route.mic) == :hand_over_to(partner.mic)
            and partner.can_work(route.job.from, route.job.into)
        }
    }
  }

  claim if room.spoken is some(spoken) {
    every tired in room.interpreters, partner in room.interpreters {
      if result.of(tired.mic) == :hand_over_to(partner.mic) {
        loses_no_channel(
          Booths { offered, spoken, on_air: room.on_air, routes, fatigue },
          Swap { tired: tired.mic, partner },
        )
      }
    }
  }

  spoken = room.spoken else return Prompts {}

  booths = Booths { offered, spoken, on_air: room.on_air, routes, fatigue }
  Spares { called, willing } = share_out(booths, room.interpreters)
  tired = routes.map(route => route.mic).filter(mic => fatigue.is_tired(mic))
  var asked = Prompts { tired, swaps: booths.swaps(willing), called }
  if asked.swaps.size < tired.size {
    asked.relieved_soon = relieved_after_calls(booths, room.interpreters, asked)
  }

  prove every swap in asked.swaps {
    is_seated(room, swap.partner.mic) and not fatigue.is_tired(swap.partner.mic)
  }

  prove every swap in asked.swaps { room.interpreters.has(swap.partner) }
  prove every swap in asked.swaps { asked.of(swap.partner.mic) is :take_over_from(_) }
  prove relief_proofs.is_routed(booths, willing)
  prove every swap in asked.swaps { loses_no_channel(booths, swap) }

  asked
}

// `willing` are those who may be asked to relieve someone, in the order to ask them.
data Spares { called: List<Mic>, willing: List<Interpreter> }

// Serving a language has the first call on a spare interpreter, relieving a partner the second, and
// ending a relay the last.
fn share_out(booths: Booths, seated: [Interpreter]) -> Spares {
  claim every mic in result.called { not booths.fatigue.is_tired(mic) }
  claim every each in result.willing {
    (booths.on_air.has(each) or seated.has(each)) and not booths.fatigue.is_tired(each.mic)
  }

  claim every each in seated {
    booths.fatigue.is_tired(each.mic)
      or result.willing.has(each)
      or (result.called.has(each.mic) and booths.gap() is not none)
  }

  Booths { offered, spoken, on_air, routes, fatigue } = booths

  // Nobody who's tired is asked to start work.
  fresh_on_air = on_air.filter(each => not fatigue.is_tired(each.mic))
  fresh_off_air = seated
    .filter(each => not on_air.has(each) and not fatigue.is_tired(each.mic))
    .sorted_by(each => fatigue.worked(each.mic))

  prove every each in seated {
    if not fatigue.is_tired(each.mic) { fresh_on_air.has(each) or fresh_off_air.has(each) }
  }

  ideal = routing.choose(offered, spoken, on_air + fresh_off_air, routes)
  would_serve = ideal.size > routes.size
  prove if would_serve { booths.gap() is not none }
  would_end_relay = count_direct(ideal, spoken) > count_direct(routes, spoken)
  called = fresh_off_air
    .filter(each => (would_serve or would_end_relay) and route_of(ideal, each.mic) is not none)
    .map(each => each.mic)

  willing =
    (fresh_on_air + fresh_off_air).filter(each => not (would_serve and called.has(each.mic)))
  Spares { called, willing }
}

// Returns who would be told to hand over, if those who are `asked` to go on air switched on, in the
// order that they joined.
fn relieved_after_calls(booths: Booths, seated: [Interpreter], asked: Prompts) -> List<Mic> {
  proved require routing.are_distinct(booths.routes)

  coming = seated.filter(each => asked.of(each.mic) is :go_on_air)
  if coming.is_empty() { return [] }

  var trial = Trial(booths)
  for each in coming { trial.switch_on(each) }

  later = Booths { ..booths, on_air: trial.on_air, routes: trial.routes }
  later.swaps(share_out(later, seated).willing).map(swap => swap.tired)
}
