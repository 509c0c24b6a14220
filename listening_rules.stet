// The rules on listening in NOTES.md. The plan that the meeting would have if nobody had chosen,
// which finishing_rules.stet is about, is called `unchosen` here. None of this uses the code that
// plays a choice.

import ./finishing { Finisher }
import ./language { Language, Mic }
import ./plan { Plan, Seat }
import ./rules { feed_of }

// Rule 9. Nothing differs but the headsets, and the choices that the seats show.
pub spec fn only_changes_headsets(plan: Plan, unchosen: Plan) -> Bool {
  plan.floor == unchosen.floor
    and plan.channels == unchosen.channels
    and plan.should_pause == unchosen.should_pause
    and plan.seats.size == unchosen.seats.size
    and every i, seat in plan.seats {
      seat == Seat { ..unchosen.seats[i], hears: seat.hears, choice: seat.choice }
    }
}

pub spec fn shows_each_choice(plan: Plan, choices: Map<Mic, Language>) -> Bool {
  every seat in plan.seats { seat.choice == choices.get(seat.mic) }
}

// Returns whom a channel's listeners hear.
pub spec fn heard_on(plan: Plan, channel: Language) -> Mic? {
  if feed_of(plan, channel) is :floor(mic) | :direct(mic) | :relay(mic) | :finishing(mic) {
    mic
  } else {
    none
  }
}

pub spec fn is_on_a_channel(plan: Plan, mic: Mic?) -> Bool {
  mic is not none
    and (mic == heard_on(plan, :english)
      or mic == heard_on(plan, :french)
      or mic == heard_on(plan, :indigenous))
}

// Rule 4. A headset plays the floor or a channel, so never a microphone that's off.
pub spec fn plays_floor_or_any_channel(plan: Plan) -> Bool {
  every seat in plan.seats {
    seat.hears == plan.floor or is_on_a_channel(plan, seat.hears)
  }
}

// Rule 1. Any chain of headsets reaches the floor by its fourth, and the floor is no interpreter.
pub spec fn reaches_floor_in_four(plan: Plan) -> Bool {
  every a in plan.seats {
    plan.floor != a.mic and every b in plan.seats, c in plan.seats, d in plan.seats {
      if a.hears == b.mic and b.hears == c.mic and c.hears == d.mic { d.hears == plan.floor }
    }
  }
}

// Rule 9, and the rest. A headset plays the choice that's due, unless that would bring its
// interpreter's own output back. Any other is as it would be if nobody had chosen.
pub spec fn headsets_follow_choices(plan: Plan, unchosen: Plan, finishers: [Finisher]) -> Bool {
  plan.seats.size == unchosen.seats.size
    and every i, seat in plan.seats { suits(seat, unchosen.seats[i].hears, plan, finishers) }
}

pub spec fn suits(seat: Seat, usual: Mic?, plan: Plan, finishers: [Finisher]) -> Bool {
  match due(seat, plan, finishers) {
    some(source) if not leads_to(plan, source, seat.mic) => seat.hears == source
    else => seat.hears == usual
  }
}

// Returns whom the chosen channel plays, unless the interpreter has a job or a finishing source.
pub spec fn due(seat: Seat, plan: Plan, finishers: [Finisher]) -> Mic? {
  if seat.job is not none or has_source(seat.mic, finishers) { return none }
  heard_on(plan, try seat.choice)
}

pub spec fn has_source(mic: Mic, finishers: [Finisher]) -> Bool {
  any each in finishers { each.mic == mic and each.source is not none }
}

// Whether `source` is `mic`, or hears it directly or through someone else.
pub spec fn leads_to(plan: Plan, source: Mic, mic: Mic) -> Bool {
  source == mic or any a in plan.seats {
    a.mic == source
      and (a.hears == mic or any b in plan.seats { a.hears == b.mic and b.hears == mic })
  }
}
