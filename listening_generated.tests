// Runs generated meetings with and without choices of channel. A slow model of listening, written
// from the notes, works out the first's plan from the second's.

import random
import ./finishing_generated { draw_busy_event }
import ./language { Language, Mic }
import ./model { Model, check_no_loop }
import ./plan { Plan }
import ./room { Choice, Event }
import ./switchboard { Settings, Switchboard }

// Whether following the sound upstream from a headset comes back to it.
fn hears_themselves(plan: Plan, mic: Mic) -> Bool {
  var upstream: Mic? = mic
  for _ in plan.seats {
    upstream = plan.seats.first_where(seat => upstream == seat.mic)?.hears
    if upstream == mic { return true }
  }

  false
}

fn expected(unchosen: Plan, choices: Map<Mic, Language>, allowance: Duration) -> Plan {
  var plan = copy unchosen
  for at, seat in unchosen.seats {
    channel = choices.get(seat.mic) else continue
    plan.seats[at].choice = channel

    // Only a relay who still has a source has more than one allowance left.
    has_source = seat.finishing is some(countdown) and countdown.time_left > allowance
    if seat.job is not none or has_source { continue }

    :floor(mic) | :direct(mic) | :relay(mic) | :finishing(mic) =
      plan.channels[Int(channel)] else continue
    plan.seats[at].hears = mic
    if hears_themselves(plan, seat.mic) { plan.seats[at].hears = seat.hears }
  }

  plan
}

fn draw_choice(edit rng: random.Rng, plan: Plan) -> Event {
  mic = if rng.below(8) == 0 { Mic(rng.below(33)) } else { rng.choice(plan.seats)?.mic else 1 }
  if rng.below(6) == 0 { return :cleared_choice(mic) }
  :chose(Choice { mic, channel: Language.all[rng.below(3)] })
}

test "listening agrees with the model, and only affects headsets" (seed: u32) {
  var rng = random.new(seed)
  seconds = [0, 1, 4, 4, 60][rng.below(5)]
  has_indigenous_channel = rng.below(4) > 0
  settings = Settings { has_indigenous_channel, turn: 12s, rest: 8s }
  var board = Switchboard(Settings { ..settings, allowance: seconds * 1_000_000 })
  var unchosen = copy board, no_allowance = Switchboard(settings)
  var model = Model(has_indigenous_channel)

  for _ in 0..300 {
    if rng.below(5) == 0 {
      elapsed = rng.below(3) * 1s
      board.pass_time(elapsed)
      unchosen.pass_time(elapsed)
      no_allowance.pass_time(elapsed)
    } else {
      is_choice = rng.below(3) == 0
      event = if is_choice {
        draw_choice(edit rng, board.plan())
      } else {
        draw_busy_event(edit rng, board.plan())
      }

      if model.apply(event) {
        board.report(event)
        no_allowance.report(event)
        if not is_choice { unchosen.report(event) }
      } else {
        expect board.report(event) fails _
      }
    }

    plan = board.plan()
    expect plan == expected(unchosen.plan(), model.choices, seconds * 1s)
    check_no_loop(plan)
    expect plan.seats.all(seat => {
      seat.hears == plan.floor or model.switched_on.any(mic => seat.hears == mic)
    })

    if plan.seats.all(seat => seat.finishing is none) { expect plan == no_allowance.plan() }
  }
}
