// Lemmas that lead from what listening.stet does to what listening_rules.stet asks.

import ./finishing { Finisher }
import ./language { Language, Mic }
import ./listening_rules {
  due, has_source, heard_on, is_on_a_channel, leads_to, only_changes_headsets,
  plays_floor_or_any_channel, suits,
}
import ./plan { Plan }

// What playing the choices relies on, in the plan that has none.
pub spec fn is_ready(plan: Plan, finishers: [Finisher]) -> Bool {
  is_sound(plan) and every seat in plan.seats {
    seat.choice is none
      and (has_source(seat.mic, finishers) or every other in plan.seats {
        if seat.hears == other.mic { other.job is not none }
      })
  }
}

// What stays true as each choice is played.
pub spec fn is_sound(plan: Plan) -> Bool {
  (every i, a in plan.seats, j, b in plan.seats {
    if a.mic == b.mic { i == j }
  })
    and plays_floor_or_any_channel(plan)
    and has_no_short_loop(plan)
    and (every channel in Language.all {
      if heard_on(plan, channel) is some(mic) {
        plan.floor == mic or any seat in plan.seats { seat.mic == mic }
      }
    })
    and every seat in plan.seats {
      plan.floor != seat.mic
        and if is_on_a_channel(plan, seat.mic) {
          seat.job is not none or seat.finishing is not none
        }
    }
}

pub spec fn has_no_short_loop(plan: Plan) -> Bool {
  every a in plan.seats {
    a.hears != a.mic and every b in plan.seats {
      if a.hears == b.mic {
        b.hears != a.mic and every c in plan.seats {
          if b.hears == c.mic { c.hears != a.mic }
        }
      }
    }
  }
}

// Whether the seats before `at` are as the rules ask, and the rest are as they were.
pub spec fn is_done_up_to(
  at: Int,
  plan: Plan,
  unchosen: Plan,
  choices: Map<Mic, Language>,
  finishers: [Finisher],
) -> Bool {
  only_changes_headsets(plan, unchosen) and every i, seat in plan.seats {
    if i < at {
      seat.choice == choices.get(seat.mic) and suits(seat, unchosen.seats[i].hears, plan, finishers)
    } else {
      seat == unchosen.seats[i]
    }
  }
}

// Whether `after` differs only in one seat's choice and headset, which suit the plan `before`.
pub spec fn plays_one(at: Int, before: Plan, after: Plan, finishers: [Finisher]) -> Bool {
  0 <= at < before.seats.size
    and only_changes_headsets(after, before)
    and (every i, seat in after.seats { i == at or seat == before.seats[i] })
    and suits(after.seats[at], before.seats[at].hears, before, finishers)
}

// A later choice doesn't make an earlier one wrong.
pub proof fn one_more_is_done(
  at: Int,
  before: Plan,
  after: Plan,
  unchosen: Plan,
  choices: Map<Mic, Language>,
  finishers: [Finisher],
) {
  require is_ready(unchosen, finishers) and is_sound(before) and is_sound(after)
  require is_done_up_to(at, before, unchosen, choices, finishers)
  require plays_one(at, before, after, finishers)
  require after.seats[at].choice == choices.get(after.seats[at].mic)

  claim is_done_up_to(at + 1, after, unchosen, choices, finishers)
}

// Rule 1. There are three channels, so a longer chain would have a short loop in it.
pub proof fn a_loop_would_be_short(plan: Plan) {
  require is_sound(plan)

  claim listening_rules.reaches_floor_in_four(plan)
}
