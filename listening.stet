// Lets an interpreter who has no job listen to a channel. This is the last step of a plan.

import ./language { Language, Mic }
import ./plan { Feed, Plan }

// Shows each choice at its seat, and plays it if the interpreter is resting.
pub fn follow_choices(edit plan: Plan, choices: Map<Mic, Language>) {
  if choices.is_empty() { return }

  for edit seat in plan.seats {
    channel = choices.get(seat.mic) else continue
    seat.choice = channel
    if seat.job is not none or seat.finishing is not none { continue }
    seat.hears = source_of(plan.channels[Int(channel)]) else continue
  }
}

fn source_of(feed: Feed) -> Mic? {
  match feed {
    :floor(mic) | :direct(mic) | :relay(mic) | :finishing(mic) => mic
    :unserved(_) => none
  }
}
