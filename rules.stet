// The rules in NOTES.md, as statements about a plan. They only look at what the daemon reported and
// what it gets back, and use none of the code that makes a plan. They're about the plan with no
// allowance, and finishing_rules.stet says how finishing may change that.

import ./event_rules { is_seated }
import ./fatigue { Fatigue }
import ./language { Interpreter, Language, Languages, Mic }
import ./plan { Feed, Plan }
import ./room { Room }
import ./routing { Job, Route }

pub spec fn feed_of(plan: Plan, language: Language) -> Feed { plan.channels[Int(language)] }

spec fn is_able(who: Interpreter, from: Language, into: Language) -> Bool {
  from != into and who.understands.has(from) and who.speaks.has(into)
}

// Each interpreter has one seat, and the floor is the last speaker to switch on.
pub spec fn shows_the_room(plan: Plan, room: Room) -> Bool {
  plan.floor == room.speakers.last()
    and plan.seats.size == room.interpreters.size
    and every i, seat in plan.seats { seat.mic == room.interpreters[i].mic }
}

// Rule 1. A headset plays the floor, or someone else whose headset does, and the floor is never an
// interpreter. So no chain of headsets comes back to where it began.
pub spec fn reaches_floor_in_two(plan: Plan) -> Bool {
  every seat in plan.seats {
    plan.floor != seat.mic and seat.hears != seat.mic and every source in plan.seats {
      if seat.hears == source.mic { source.hears == plan.floor }
    }
  }
}

// Rules 2 and 4. A Feed has room for just one source. This says that it's a live one in the right
// language, or else that the reason for having none is true.
pub spec fn is_truthful(plan: Plan, language: Language, offered: Languages, room: Room) -> Bool {
  if not offered.has(language) { return feed_of(plan, language) is :unserved(:not_offered) }

  match feed_of(plan, language) {
    :floor(mic) => plan.floor == mic and room.spoken == language
    :direct(mic) => {
      room.spoken is some(spoken) and is_working(plan, room, mic, plan.floor, spoken, language)
    }
    :relay(mic) => {
      any pivot in Language.all {
        feed_of(plan, pivot) is :direct(source)
          and is_working(plan, room, mic, source, pivot, language)
      }
    }
    :unserved(:not_offered | :waiting) | :finishing(_) => false
    :unserved(:no_speaker) =>
      plan.floor is none and (room.spoken is none or room.spoken == language)
    :unserved(:undeclared) => plan.floor is not none and room.spoken is none
    :unserved(:no_interpreter) => room.spoken is some(spoken) and spoken != language
  }
}

// Rule 4. A headset plays the floor or a direct channel, so never a microphone that's off.
pub spec fn plays_floor_or_direct(plan: Plan) -> Bool {
  every seat in plan.seats {
    seat.hears == plan.floor or any language in Language.all {
      feed_of(plan, language) is :direct(mic) and seat.hears == mic
    }
  }
}

// Rule 4. Whoever can follow the speaker hears the floor. Anyone else hears a direct channel that
// they understand, or the floor if there's none.
pub spec fn headsets_follow_languages(plan: Plan, room: Room) -> Bool {
  every seat in plan.seats, who in room.interpreters {
    if seat.mic == who.mic {
      if room.spoken is some(spoken)
          and not who.understands.has(spoken)
          and any language in Language.all {
            who.understands.has(language) and feed_of(plan, language) is :direct(_)
          } {
        any language in Language.all {
          who.understands.has(language)
            and feed_of(plan, language) is :direct(mic)
            and seat.hears == mic
        }
      } else {
        seat.hears == plan.floor
      }
    }
  }
}

// Rule 4. Nobody is given a job whose listeners don't hear them.
pub spec fn gives_only_real_jobs(plan: Plan) -> Bool {
  every seat in plan.seats {
    if seat.job is some(job) {
      feed_of(plan, job.into) is :direct(mic) | :relay(mic) and mic == seat.mic
    }
  }
}

// Whether an interpreter is on air, has both languages, hears the source and is told the job.
spec fn is_working(
  plan: Plan,
  room: Room,
  mic: Mic,
  source: Mic?,
  from: Language,
  into: Language,
) -> Bool {
  (any who in room.on_air { who.mic == mic and is_able(who, from, into) })
    and every seat in plan.seats {
      if seat.mic == mic { seat.hears == source and seat.job == Job { from, into } }
    }
}

// Rule 3. If a channel is relayed, anyone on air who could do it directly is feeding the relay, and
// nobody else could do that for them.
pub spec fn prefers_direct(plan: Plan, spoken: Language, on_air: [Interpreter]) -> Bool {
  every relayed in Language.all, pivot in Language.all {
    if feed_of(plan, relayed) is :relay(_) and feed_of(plan, pivot) is :direct(source) {
      every a in on_air {
        if is_able(a, spoken, relayed) {
          a.mic == source and every b in on_air {
            if is_able(b, spoken, pivot) { b.mic == source }
          }
        }
      }
    }
  }
}

// Rule 5. If someone on air can serve a channel, then one is served, and if two of them can serve
// both channels, directly or by relay, then both are.
pub spec fn covers_all_it_can(
  plan: Plan,
  offered: Languages,
  spoken: Language,
  on_air: [Interpreter],
) -> Bool {
  every x in Language.all, a in on_air {
    if offered.has(x) and is_able(a, spoken, x) {
      (any served in Language.all { feed_of(plan, served) is :direct(_) })
        and every y in Language.all, b in on_air {
          if offered.has(y)
              and y != x
              and y != spoken
              and b.mic != a.mic
              and (is_able(b, spoken, y) or is_able(b, x, y)) {
            feed_of(plan, x) is not :unserved(_) and feed_of(plan, y) is not :unserved(_)
          }
        }
    }
  }
}

// Rule 5. While someone has the floor, the chair is asked to pause exactly when a listener is left
// out. In a silence, it's when one would be if the last declared language went on.
pub spec fn pauses_when_needed(plan: Plan, offered: Languages, room: Room) -> Bool {
  plan.should_pause == any language in Language.all {
    offered.has(language)
      and feed_of(plan, language) is :unserved(_)
      and (plan.floor is not none or (room.spoken is some(spoken) and spoken != language))
  }
}

// Whether nobody who had no job has one that could be done by a colleague on air who had a job, and
// is left with none.
pub spec fn keeps_the_work(before: [Route], after: [Route], on_air: [Interpreter]) -> Bool {
  every route in after, who in on_air {
    if not has_job(route.mic, before)
        and has_job(who.mic, before)
        and is_able(who, route.job.from, route.job.into) {
      has_job(who.mic, after)
    }
  }
}

spec fn has_job(mic: Mic, routes: [Route]) -> Bool {
  any route in routes { route.mic == mic }
}

// Work is time with a job while someone has the floor.
pub spec fn is_at_work(plan: Plan, mic: Mic) -> Bool {
  plan.floor is not none and any seat in plan.seats { seat.mic == mic and seat.job is not none }
}

spec fn has_worked_a_turn(fatigue: Fatigue, mic: Mic) -> Bool {
  fatigue.worked(mic) >= fatigue.turn
}

// Rule 6. Those who are prompted as tired are exactly those who have a job and have worked a turn.
pub spec fn prompts_the_tired(plan: Plan, fatigue: Fatigue) -> Bool {
  every seat in plan.seats {
    (seat.prompt is :hand_over_to(_) | :no_relief | :relief_coming)
      == (seat.job is not none and has_worked_a_turn(fatigue, seat.mic))
  }
}

// Nobody who's tired is asked to start work.
pub spec fn asks_only_the_fresh(plan: Plan, fatigue: Fatigue) -> Bool {
  every seat in plan.seats {
    if seat.prompt is :take_over_from(_) | :go_on_air { not has_worked_a_turn(fatigue, seat.mic) }
  }
}

// A swap is put to both partners, and each is told the other's microphone.
pub spec fn pairs_up_swaps(plan: Plan, room: Room) -> Bool {
  every seat in plan.seats {
    (if seat.prompt is :hand_over_to(mic) | :take_over_from(mic) { is_seated(room, mic) })
      and every other in plan.seats {
        (seat.prompt == :hand_over_to(other.mic)) == (other.prompt == :take_over_from(seat.mic))
      }
  }
}

// Whether a partner's switching on would get the unserved `gap` a direct interpreter, and nobody
// else on air could keep the tired interpreter's channel going, directly or from that one.
pub spec fn would_need_both(
  tired: Mic,
  job: Job,
  partner: Interpreter,
  gap: Language,
  on_air: [Interpreter],
) -> Bool {
  (is_able(partner, job.from, gap) or any who in on_air { is_able(who, job.from, gap) })
    and every who in on_air {
      who.mic == tired or not (is_able(who, job.from, job.into) or is_able(who, gap, job.into))
    }
}

// Rule 6. A tired interpreter is told to hand over to someone who can do their job, unless each
// fresh, spare partner is wanted for the other booth's swap, or to end a pause, or is passed over.
pub spec fn leaves_no_partner_idle(plan: Plan, room: Room, fatigue: Fatigue) -> Bool {
  every seat in plan.seats, other in plan.seats, who in room.interpreters {
    if seat.job is some(job)
        and has_worked_a_turn(fatigue, seat.mic)
        and who.mic == other.mic
        and is_able(who, job.from, job.into)
        and other.job is none
        and not has_worked_a_turn(fatigue, who.mic) {
      other.prompt is :take_over_from(_)
        or (other.prompt is :go_on_air and plan.should_pause)
        or (any gap in Language.all {
          feed_of(plan, gap) is :unserved(:no_interpreter)
            and would_need_both(seat.mic, job, who, gap, room.on_air)
        })
        or any partner in room.interpreters {
          seat.prompt == :hand_over_to(partner.mic) and is_able(partner, job.from, job.into)
        }
    }
  }
}
