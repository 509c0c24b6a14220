// Runs generated meetings with no allowance through the switchboard, and through the slow model.

import random
import ./language { Mic }
import ./model { Model, check_relief_is_foretold, draw_event, rest, score, turn, working }
import ./plan { Plan }
import ./switchboard { Settings, Switchboard }

// A headset only changes when the sound in the room does.
fn check_headsets_are_steady(before: Plan, plan: Plan) {
  if plan.floor != before.floor or plan.channels != before.channels { return }

  for seat in plan.seats {
    expect before.seats.all(earlier => earlier.mic != seat.mic or earlier.hears == seat.hears)
  }
}

test "the switchboard agrees with the model" (seed: u32, has_indigenous_channel: Bool) {
  var rng = random.new(seed)
  var board = Switchboard(Settings { has_indigenous_channel, turn: turn * 1m, rest: rest * 1m })
  var model = Model(has_indigenous_channel)

  for _ in 0..150 {
    before = board.plan()
    spoken_before = model.spoken
    event = draw_event(edit rng)
    if model.apply(event) { board.report(event) } else { expect board.report(event) fails _ }

    plan = board.plan()
    model.check_sound(plan)
    model.check_prompts(plan)

    // Nobody is moved unless the language changed, someone at work stopped, or it does some good.
    is_anyone_gone = working(before).any(mic => not model.switched_on.has(mic))
    if model.spoken == spoken_before and not is_anyone_gone and score(plan) == score(before) {
      expect working(plan) == working(before)
    }

    if model.spoken == spoken_before { model.check_nobody_is_moved(before, plan) }

    if spoken_before is not none and model.spoken != spoken_before {
      model.check_the_work_is_kept(before, plan)
    }

    if spoken_before is not none { model.check_the_tired_are_spared(before, plan) }
    check_headsets_are_steady(before, plan)

    // Reporting something twice changes nothing, whether or not it's refused.
    var repeated = copy board
    repeated.report(event) catch _ {}
    expect repeated.plan() == plan

    minutes = rng.below(3)
    board.pass_time(minutes * 1m)
    model.minutes.grow_by(minutes, if plan.floor is none { [] } else { working(plan) })
    model.check_prompts(board.plan())
    check_relief_is_foretold(board)
  }
}

test "an undeclared microphone leaves no trace" (seed: u32, has_indigenous_channel: Bool) {
  var rng = random.new(seed)
  var board = Switchboard(Settings { has_indigenous_channel, turn: turn * 1m, rest: rest * 1m })
  var interrupted = copy board
  stray: Mic = 99

  // The two meetings have the same events, but in one, a stray microphone is on during some.
  for _ in 0..150 {
    event = draw_event(edit rng)
    board.report(event) catch _ { continue }

    if rng.below(2) == 0 { interrupted.report(:speaker_on(stray)) }
    interrupted.report(event)
    interrupted.report(:speaker_off(stray))
    expect interrupted.plan() == board.plan()

    elapsed = rng.below(3) * 1m
    board.pass_time(elapsed)
    interrupted.pass_time(elapsed)
  }
}
