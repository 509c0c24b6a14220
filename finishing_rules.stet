// The rules on finishing in NOTES.md. The plan with no allowance, which rules.stet is about, is
// called `plain` here. None of this uses the code that follows a finishing or delays a plan.

import ./finishing { Finisher }
import ./language { Language, Languages, Mic }
import ./plan { Feed, Plan }
import ./room { Room }
import ./rules { feed_of }

// Rule 8. Jobs, prompts and the pause never differ, and nothing does while nobody is finishing.
pub spec fn only_delays(plan: Plan, plain: Plan) -> Bool {
  plan.floor == plain.floor
    and plan.should_pause == plain.should_pause
    and plan.seats.size == plain.seats.size
    and every i, seat in plan.seats {
      seat.mic == plain.seats[i].mic
        and seat.job == plain.seats[i].job
        and seat.prompt == plain.seats[i].prompt
    }
    and if (every seat in plan.seats { seat.finishing is none }) { plan == plain }
}

// Rule 1. Any chain of headsets reaches the floor by its third, and the floor is no interpreter.
pub spec fn has_no_loop(plan: Plan) -> Bool {
  every a in plan.seats {
    plan.floor != a.mic and every b in plan.seats, c in plan.seats {
      if a.hears == b.mic and b.hears == c.mic { c.hears == plan.floor }
    }
  }
}

// Rule 4. A headset plays the floor or a channel, so never a microphone that's off.
pub spec fn plays_only_live_mics(plan: Plan) -> Bool {
  every seat in plan.seats {
    seat.hears == plan.floor or any language in Language.all {
      feed_of(plan, language) is :direct(mic) | :finishing(mic) and seat.hears == mic
    }
  }
}

// Rule 4. Whoever is finishing is on air, and has the languages for one of the meeting's channels.
pub spec fn is_able(finisher: Finisher, offered: Languages, room: Room) -> Bool {
  offered.has(finisher.job.into) and any who in room.on_air {
    who.mic == finisher.mic and who.can_work(finisher.job.from, finisher.job.into)
  }
}

// Rule 7. Whoever is finishing is heard on their own channel, and on no other.
pub spec fn plays_each_finisher(plan: Plan, finishers: [Finisher]) -> Bool {
  every each in finishers, channel in Language.all {
    if channel == each.job.into {
      feed_of(plan, channel) == :finishing(each.mic)
    } else if feed_of(plan, channel) is :floor(mic) | :direct(mic) | :relay(mic) | :finishing(mic) {
      mic != each.mic
    } else {
      true
    }
  }
}

// Rule 8. A seat shows its interpreter's finishing, which has two allowances left at most.
pub spec fn shows_each_finisher(plan: Plan, finishers: [Finisher], allowance: Duration) -> Bool {
  every seat in plan.seats {
    match seat.finishing {
      some(shown) => 0s < shown.time_left <= allowance * 2 and any each in finishers {
        each.mic == seat.mic
          and each.job.into == shown.channel
          and each.time_left == shown.time_left
      }
      none => not is_finishing(finishers, seat.mic)
    }
  }
}

spec fn is_finishing(finishers: [Finisher], mic: Mic) -> Bool {
  any each in finishers { each.mic == mic }
}

// Whether an interpreter isn't yet on their job's channel, or is finishing some language other than
// their job's. Headsets only play direct jobs, which are from the last declared language.
pub spec fn is_held_back(mic: Mic?, plain: Plan, finishers: [Finisher]) -> Bool {
  any seat in plain.seats, each in finishers {
    mic == seat.mic
      and seat.job is some(job)
      and if each.mic == seat.mic {
        each.job.into != job.into or each.language != job.from
      } else {
        each.job.into == job.into
      }
  }
}

// Rule 2. A channel that nobody is finishing on is as it would be, unless its job has to wait.
pub spec fn waits_when_needed(plan: Plan, plain: Plan, finishers: [Finisher]) -> Bool {
  every channel in Language.all {
    if (every each in finishers { each.job.into != channel }) {
      usual = feed_of(plain, channel)
      feed_of(plan, channel)
        == if must_wait(usual, plain, finishers) { :unserved(:waiting) } else { usual }
    }
  }
}

spec fn must_wait(usual: Feed, plain: Plan, finishers: [Finisher]) -> Bool {
  match usual {
    :direct(mic) => is_finishing(finishers, mic)
    :relay(mic) => is_finishing(finishers, mic) or any seat in plain.seats {
      seat.mic == mic and is_held_back(seat.hears, plain, finishers)
    }
    else => false
  }
}

// A finishing relay hears their source. Anyone else hears what they would with no allowance, or the
// floor if that's someone who's held back.
pub spec fn suits_each_headset(plan: Plan, plain: Plan, finishers: [Finisher]) -> Bool {
  every seat in plan.seats, usual in plain.seats {
    if seat.mic == usual.mic {
      if (any each in finishers { each.mic == seat.mic and each.source is not none }) {
        any each in finishers { each.mic == seat.mic and seat.hears == each.source }
      } else if is_held_back(usual.hears, plain, finishers) {
        seat.hears == plan.floor
      } else {
        seat.hears == usual.hears
      }
    }
  }
}
