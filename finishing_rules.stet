// The rules on finishing in NOTES.md. The plan with no allowance, which rules.stet is about, is
// called `plain` here. None of this uses the code that follows a finishing or delays a plan.

import ./finishing { Finisher }
import ./language { Language, Languages, Mic }
import ./plan { Feed, Plan }
import ./room { Event, Room }
import ./routing { Route }
import ./rules { feed_of }

// Rule 8. Jobs, prompts and the pause never differ, and nothing does while nobody is finishing.
pub spec fn only_delays(plan: Plan, plain: Plan) -> Bool {
  plan.floor == plain.floor
    and plan.should_pause == plain.should_pause
    and plan.seats.size == plain.seats.size
    and every i, seat in plan.seats {
      seat.mic == plain.seats[i].mic
        and seat.job == plain.seats[i].job
        and seat.prompt == plain.seats[i].prompt
        and seat.choice == plain.seats[i].choice
    }
    and if (every seat in plan.seats { seat.finishing is none }) { plan == plain }
}

// Rule 1. Any chain of headsets reaches the floor by its third, and the floor is no interpreter.
pub spec fn reaches_floor_in_three(plan: Plan) -> Bool {
  every a in plan.seats {
    plan.floor != a.mic and every b in plan.seats, c in plan.seats {
      if a.hears == b.mic and b.hears == c.mic { c.hears == plan.floor }
    }
  }
}

// Rule 4. A headset plays the floor, a direct channel or one that's finishing, so never a
// microphone that's off.
pub spec fn plays_floor_direct_or_finishing(plan: Plan) -> Bool {
  every seat in plan.seats {
    seat.hears == plan.floor or any language in Language.all {
      feed_of(plan, language) is :direct(mic) | :finishing(mic) and seat.hears == mic
    }
  }
}

// Rule 4. Whoever is finishing is on air, and has the languages for one of the meeting's channels.
pub spec fn can_finish(finisher: Finisher, offered: Languages, room: Room) -> Bool {
  offered.has(finisher.job.into) and any who in room.on_air {
    who.mic == finisher.mic and who.can_work(finisher.job.from, finisher.job.into)
  }
}

// Rule 7. Whoever is finishing is heard on their own channel, and on no other.
pub spec fn plays_each_finisher(plan: Plan, finishers: [Finisher]) -> Bool {
  every each in finishers, channel in Language.all {
    if channel == each.job.into {
      feed_of(plan, channel) == :finishing(each.mic)
    } else if feed_of(plan, channel) is :floor(mic) | :direct(mic) | :relay(mic) | :finishing(mic) {
      mic != each.mic
    } else {
      true
    }
  }
}

// Rule 8. A seat shows its interpreter's finishing, which has two allowances left at most.
pub spec fn shows_each_finisher(plan: Plan, finishers: [Finisher], allowance: Duration) -> Bool {
  every seat in plan.seats {
    match seat.finishing {
      some(shown) => 0s < shown.time_left <= allowance * 2 and any each in finishers {
        each.mic == seat.mic
          and each.job.into == shown.channel
          and each.time_left == shown.time_left
      }
      none => not is_finishing(finishers, seat.mic)
    }
  }
}

pub spec fn is_finishing(finishers: [Finisher], mic: Mic) -> Bool {
  any each in finishers { each.mic == mic }
}

// Whether an interpreter isn't yet on their job's channel, or is finishing some language other than
// their job's. Headsets only play direct jobs, which are from the last declared language.
pub spec fn is_held_back(mic: Mic?, plain: Plan, finishers: [Finisher]) -> Bool {
  any seat in plain.seats, each in finishers {
    mic == seat.mic
      and seat.job is some(job)
      and if each.mic == seat.mic {
        each.job.into != job.into or each.language != job.from
      } else {
        each.job.into == job.into
      }
  }
}

// Rule 2. A channel that nobody is finishing on is as it would be, unless its job has to wait.
pub spec fn waits_when_needed(plan: Plan, plain: Plan, finishers: [Finisher]) -> Bool {
  every channel in Language.all {
    if (every each in finishers { each.job.into != channel }) {
      usual = feed_of(plain, channel)
      feed_of(plan, channel)
        == if must_wait(usual, plain, finishers) { :unserved(:waiting) } else { usual }
    }
  }
}

spec fn must_wait(usual: Feed, plain: Plan, finishers: [Finisher]) -> Bool {
  match usual {
    :direct(mic) => is_finishing(finishers, mic)
    :relay(mic) => is_finishing(finishers, mic) or any seat in plain.seats {
      seat.mic == mic and is_held_back(seat.hears, plain, finishers)
    }
    else => false
  }
}

// A finishing relay hears their source. Anyone else hears what they would with no allowance, or the
// floor if that's someone who's held back.
pub spec fn headsets_follow_finishing(plan: Plan, plain: Plan, finishers: [Finisher]) -> Bool {
  every seat in plan.seats, usual in plain.seats {
    if seat.mic == usual.mic {
      if (any each in finishers { each.mic == seat.mic and each.source is not none }) {
        any each in finishers { each.mic == seat.mic and seat.hears == each.source }
      } else if is_held_back(usual.hears, plain, finishers) {
        seat.hears == plan.floor
      } else {
        seat.hears == usual.hears
      }
    }
  }
}

// Rule 10. Whoever was `shown` on a channel while someone had the floor, and is still on air, has
// that channel's job in the `next` plan, or else at least an allowance to finish there.
pub spec fn cuts_nobody_off(shown: Plan, next: Plan, room: Room, allowance: Duration) -> Bool {
  every channel in Language.all, who in room.on_air, seat in next.seats {
    if shown.floor is not none
        and feed_of(shown, channel) is :direct(mic) | :relay(mic)
        and mic == who.mic
        and mic == seat.mic {
      seat.job?.into == channel
        or (feed_of(next, channel) == :finishing(mic)
          and seat.finishing is some(countdown)
          and countdown.time_left >= allowance)
    }
  }
}

// The rest say who is finishing after an accepted event or some time, given who was before.

pub spec fn language_on_floor(room: Room) -> Language? {
  room.declared.get(try room.speakers.last())
}

// Whether a language has the floor, and an interpreter's job is on this channel.
spec fn carries_on(
  mic: Mic,
  channel: Language,
  language: Language,
  room: Room,
  routes: [Route],
) -> Bool {
  language_on_floor(room) == language
    and any route in routes { route.mic == mic and route.job.into == channel }
}

// Whether someone was `shown` at work on a channel while a language had the floor, and is still on
// air, but that language has left or their job has.
pub spec fn is_displaced(
  channel: Language,
  shown: Plan,
  had_floor: Language?,
  room: Room,
  routes: [Route],
) -> Bool {
  had_floor is some(language)
    and feed_of(shown, channel) is :direct(mic) | :relay(mic)
    and (any who in room.on_air { who.mic == mic })
    and not carries_on(mic, channel, language, room, routes)
}

// Everyone who's displaced begins finishing on their channel, and nobody else begins.
pub spec fn begins_rightly(
  shown: Plan,
  had_floor: Language?,
  room: Room,
  routes: [Route],
  allowance: Duration,
  before: [Finisher],
  after: [Finisher],
) -> Bool {
  (every channel in Language.all {
    if allowance > 0s and is_displaced(channel, shown, had_floor, room, routes) {
      any now in after {
        now.job.into == channel and is_new(now, shown, had_floor, room, routes, allowance)
      }
    }
  })
    and every now in after {
      is_finishing(before, now.mic) or is_new(now, shown, had_floor, room, routes, allowance)
    }
}

// A relay whose source is displaced too begins with two allowances, and keeps that source. Anyone
// else begins with one.
pub spec fn is_new(
  now: Finisher,
  shown: Plan,
  had_floor: Language?,
  room: Room,
  routes: [Route],
  allowance: Duration,
) -> Bool {
  is_alone = now.source is none and now.time_left == allowance
  had_floor == now.language
    and is_displaced(now.job.into, shown, had_floor, room, routes)
    and match feed_of(shown, now.job.into) {
      :direct(mic) => now.mic == mic and is_alone
      :relay(mic) => {
        now.mic == mic
          and feed_of(shown, now.job.from) is :direct(source)
          and if is_displaced(now.job.from, shown, had_floor, room, routes) {
            now.source == source and now.time_left == allowance * 2
          } else {
            is_alone
          }
      }
      else => false
    }
}

// Rule 7. An event ends a finishing in just three ways. The fourth is by time.
pub spec fn ends_rightly(
  event: Event,
  room: Room,
  routes: [Route],
  allowance: Duration,
  before: [Finisher],
  after: [Finisher],
) -> Bool {
  every was in before {
    if is_ended(was, event, room, routes) {
      not is_finishing(after, was.mic)
    } else {
      goes_on(was, allowance, after)
    }
  }
}

// A finishing stays as it was, except that a relay has one allowance from when their source stops.
pub spec fn goes_on(was: Finisher, allowance: Duration, after: [Finisher]) -> Bool {
  if was.source is some(source) and not is_finishing(after, source) {
    after.has(Finisher { ..was, source: none, time_left: allowance })
  } else {
    after.has(was)
  }
}

spec fn is_ended(was: Finisher, event: Event, room: Room, routes: [Route]) -> Bool {
  (event is :finished(mic) | :interpreter_off(mic) | :left(mic) and mic == was.mic)
    or carries_on(was.mic, was.job.into, was.language, room, routes)
}

// Rules 7 and 8. Time ends a finishing exactly when it runs out, and begins none.
pub spec fn counts_down(elapsed: Duration, before: [Finisher], after: [Finisher]) -> Bool {
  (every now in after { is_finishing(before, now.mic) }) and every was in before {
    time_left = was.time_left - elapsed
    if time_left <= 0s {
      not is_finishing(after, was.mic)
    } else if was.source is some(source) and not is_finishing(after, source) {
      after.has(Finisher { ..was, source: none, time_left })
    } else {
      after.has(Finisher { ..was, time_left })
    }
  }
}
