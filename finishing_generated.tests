// Runs generated meetings with and without an allowance. A slow model of finishing, written from
// the notes, works out the first's plan from the second's. Its clock ticks a second at a time.

import random
import ./language { Language, Mic }
import ./meetings { declared }
import ./model { Model, check_no_loop, draw_event }
import ./plan { Countdown, Plan }
import ./room { Event }
import ./switchboard { Settings, Switchboard }

// `seconds` is what's left of the interpreter's own allowance. It stands still while they have a
// source.
type Sentence { mic: Mic, channel: Language, language: Language, source: Mic?, seconds: Int }

type Meeting {
  allowance: Int,
  model: Model,
  // The same meeting with no allowance, which is never told of a "finished" button.
  plain: Switchboard,
  sentences: List<Sentence> = [],
}

fn job_channel(plain: Plan, mic: Mic) -> Language? {
  plain.seats.first_where(seat => seat.mic == mic)?.job?.into
}

fn hears(plan: Plan, mic: Mic) -> Mic? { plan.seats.first_where(seat => seat.mic == mic)?.hears }

fn Meeting.on_floor(self) -> Language? { @model.declared.get(try @model.speakers.last()) }

fn Meeting.sentence(self, mic: Mic) -> Sentence? { @sentences.first_where(each => each.mic == mic) }

fn Meeting.end(edit self, mic: Mic) {
  @sentences.retain(each => each.mic != mic)
  for edit each in @sentences {
    if each.source == mic { each.source = none }
  }
}

// Returns whether the event is accepted.
fn Meeting.report(edit self, event: Event) -> Bool {
  before = @expected()
  was_on_floor = @on_floor()
  if not @model.apply(event) { return false }
  if event is not :finished(_) { @plain.report(event) }

  if was_on_floor is some(language) and @allowance > 0 {
    displaced = Language.all.filter_map(channel => {
      :direct(mic) | :relay(mic) = before.channels[Int(channel)] else return none
      carries_on = @on_floor() == language and job_channel(@plain.plan(), mic) == channel
      if carries_on or not @model.switched_on.has(mic) { none } else { (mic, channel) }
    })

    for (mic, channel) in displaced {
      source = displaced.first_where(other => hears(before, mic) == other.0)?.0
      @sentences.push(Sentence { mic, channel, language, source, seconds: @allowance })
    }
  }

  if event is :finished(mic) | :interpreter_off(mic) | :left(mic) { @end(mic) }
  for each in copy @sentences {
    if @on_floor() == each.language and job_channel(@plain.plan(), each.mic) == each.channel {
      @end(each.mic)
    }
  }

  true
}

fn Meeting.wait(edit self, seconds: Int) {
  @plain.pass_time(seconds * 1s)
  for _ in 0..seconds {
    for edit each in @sentences {
      if each.source is none { each.seconds -= 1 }
    }

    for each in @sentences.filter(each => each.seconds == 0) { @end(each.mic) }
  }
}

// Whether an interpreter may be played in a headset.
fn Meeting.is_audible(self, plain: Plan, mic: Mic) -> Bool {
  channel = job_channel(plain, mic)
  match @sentence(mic) {
    some(own) => channel == own.channel and @model.history.last() == own.language
    none => @sentences.all(each => channel != each.channel)
  }
}

fn Meeting.expected(self) -> Plan {
  plain = @plain.plan()
  var plan = copy plain
  for at, feed in plain.channels {
    is_waiting = match feed {
      :direct(mic) => @sentence(mic) is not none
      :relay(mic) => {
        source = hears(plain, mic) else panic("a relay has a source")
        @sentence(mic) is not none or not @is_audible(plain, source)
      }
      else => false
    }

    if is_waiting { plan.channels[at] = :unserved(:waiting) }
  }

  for each in @sentences { plan.channels[Int(each.channel)] = :finishing(each.mic) }

  for edit seat in plan.seats {
    if seat.hears is some(mic) and plain.floor != mic and not @is_audible(plain, mic) {
      seat.hears = plain.floor
    }

    own = @sentence(seat.mic) else continue
    var seconds = own.seconds
    if own.source is some(source) {
      seat.hears = source
      seconds += @sentence(source)?.seconds else panic("a source is finishing")
    }

    seat.finishing = Countdown { channel: own.channel, time_left: seconds * 1s }
  }

  plan
}

// These look for harm without the model: a loop, someone on two channels, or a dead microphone.
fn Meeting.check_sound(self, plan: Plan) {
  check_no_loop(plan)

  heard = plan.channels.filter_map(feed => {
    if feed is :direct(mic) | :relay(mic) | :finishing(mic) { mic } else { none }
  })

  expect Set.of(heard).size == heard.size
  expect heard.all(mic => @model.switched_on.has(mic))
  expect plan.seats.all(seat => seat.hears == plan.floor or heard.any(mic => seat.hears == mic))
}

// Whoever was heard on a channel while someone had the floor is heard there after any event, unless
// they went off air. The one exception is a relay who keeps their job, and waits for a new source.
fn Meeting.check_nobody_is_cut_off(self, before: Plan, plan: Plan) {
  if @allowance == 0 or before.floor is none { return }

  for channel in Language.all {
    was = before.channels[Int(channel)]
    :direct(mic) | :relay(mic) = was else continue
    if not @model.switched_on.has(mic) { continue }

    seat = plan.seats.first_where(each => each.mic == mic) else panic("they're on air")
    feed = plan.channels[Int(channel)]
    if seat.finishing is some(countdown) {
      expect feed == :finishing(mic) and countdown.time_left >= @allowance * 1s
    } else if was is :relay(_) and feed == :unserved(:waiting) {
      expect seat.job?.into == channel
        and not @model.switched_on.any(on => hears(before, mic) == on)
    } else {
      expect feed == was
    }
  }
}

// The floor changes hands far more often than with `draw_event`, so that finishings overlap.
pub fn draw_busy_event(edit rng: random.Rng, plan: Plan) -> Event {
  mic = Mic(1 + rng.below(4))
  match rng.below(10) {
    0 | 1 => :speaker_on(mic)
    2 | 3 => :speaker_off(mic)
    4 if mic < 4 => declared(mic, Language.all[rng.below(3)])
    5 => :finished(rng.choice(plan.seats)?.mic else mic)
    else => draw_event(edit rng)
  }
}

test "finishing agrees with the model, and only delays" (seed: u32) {
  var rng = random.new(seed)
  allowance = [0, 1, 4, 4, 60][rng.below(5)]
  settings = Settings { has_indigenous_channel: rng.below(4) > 0, turn: 12s, rest: 8s }
  var board = Switchboard(Settings { ..settings, allowance: allowance * 1_000_000 })
  var meeting = Meeting {
    allowance,
    model: Model(settings.has_indigenous_channel),
    plain: Switchboard(settings),
  }

  for _ in 0..300 {
    if rng.below(4) == 0 {
      seconds = rng.below(if rng.below(4) == 0 { 2 * allowance + 2 } else { 3 })
      board.pass_time(seconds * 1s)
      meeting.wait(seconds)
    } else {
      before = board.plan()
      event = draw_busy_event(edit rng, before)
      if meeting.report(event) { board.report(event) } else { expect board.report(event) fails _ }
      meeting.check_nobody_is_cut_off(before, board.plan())

      // Reporting something twice changes nothing, whether or not it's refused.
      var repeated = copy board
      repeated.report(event) catch _ {}
      expect repeated.plan() == board.plan()
    }

    expect board.plan() == meeting.expected()
    meeting.check_sound(board.plan())

    var later = copy board, plain_later = copy meeting.plain
    later.pass_time(2 * allowance * 1s)
    plain_later.pass_time(2 * allowance * 1s)
    expect later.plan() == plain_later.plan()
  }
}
