// Lets an interpreter who has no job listen to a channel. This is the last step of a plan.

import ./language { Language, Mic }
import ./plan { Plan }

// Shows each choice at its seat.
pub fn follow_choices(edit plan: Plan, choices: Map<Mic, Language>) {
  if choices.is_empty() { return }

  for edit seat in plan.seats { seat.choice = choices.get(seat.mic) }
}
