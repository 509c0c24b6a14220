// Lets an interpreter who has no job listen to a channel. This is the last step of a plan.

import ./finishing { Finishing }
import ./language { Language, Mic }
import ./listening_proofs
import ./listening_rules
import ./plan { Feed, Plan, Seat }

// Shows each choice at its seat, and plays those that can be played. The seats go one at a time, so
// that each is checked against the headsets as the earlier choices left them.
pub fn follow_choices(edit plan: Plan, choices: Map<Mic, Language>, finishing: Finishing) {
  spec finishers = finishing.finishers

  proved require listening_proofs.is_ready(plan, finishers)

  claim listening_rules.only_changes_headsets(plan, old plan)
  claim listening_rules.shows_each_choice(plan, choices)
  claim listening_rules.headsets_follow_choices(plan, old plan, finishers)
  claim listening_rules.plays_floor_or_any_channel(plan)
  claim listening_rules.reaches_floor_in_four(plan)

  proof listening_proofs.a_loop_would_be_short(plan)
  if choices.is_empty() { return }

  for at in 0..plan.seats.size {
    invariant listening_proofs.is_sound(plan)
    invariant listening_proofs.is_done_up_to(at, plan, old plan, choices, finishers)

    spec before = plan
    channel = choices.get(plan.seats[at].mic) else continue
    hears = headset(plan, plan.seats[at], channel, finishing)
    plan.seats[at] = Seat { ..plan.seats[at], hears, choice: channel }
    proof listening_proofs.one_more_is_done(at, before, plan, old plan, choices, finishers)
  }
}

fn headset(plan: Plan, seat: Seat, channel: Language, finishing: Finishing) -> Mic? {
  proved require listening_proofs.is_sound(plan) and plan.seats.has(seat)

  claim listening_rules.suits(
    Seat { ..seat, hears: result, choice: channel },
    seat.hears,
    plan,
    finishing.finishers,
  )

  if seat.job is not none or finishing.of(seat.mic)?.source is not none { return seat.hears }

  source = source_of(plan.channels[Int(channel)]) else return seat.hears

  // Rule 1. With no job, only someone who's finishing has any output to hear.
  if seat.finishing is not none and carries(plan, source, seat.mic) { seat.hears } else { source }
}

fn source_of(feed: Feed) -> Mic? {
  match feed {
    :floor(mic) | :direct(mic) | :relay(mic) | :finishing(mic) => mic
    :unserved(_) => none
  }
}

// Whether `source` is `mic`, or hears it through any chain of headsets. An interpreter is only
// heard if they're on a channel, so a chain has three of them at most.
fn carries(plan: Plan, source: Mic, mic: Mic) -> Bool {
  proved require listening_proofs.is_sound(plan)

  claim result == listening_rules.leads_to(plan, source, mic)

  second = heard_by(plan, source)
  source == mic or second == mic or heard_by(plan, second) == mic
}

fn heard_by(plan: Plan, mic: Mic?) -> Mic? {
  plan.seats.first_where(seat => mic == seat.mic)?.hears
}
