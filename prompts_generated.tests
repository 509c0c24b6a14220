// Obeys the prompts of generated meetings, in every order, and looks at what follows.

import random
import ./cast { between, one_way, set_of }
import ./language { Interpreter, Language, Mic }
import ./meetings { declared }
import ./model { Model, check_relief_is_foretold, rest, score, turn, working }
import ./plan { Plan }
import ./room { Event }
import ./switchboard { Settings, Switchboard }

// The switchboard and the model, kept in step.
type Meeting { board: Switchboard, model: Model }

fn Meeting.report(edit self, event: Event) {
  before = @board.plan()
  expect @model.apply(event)
  @board.report(event)
  @model.check_the_tired_are_spared(before, @board.plan())
  if event is :declared(_) { @model.check_the_work_is_kept(before, @board.plan()) }
}

fn Meeting.after(self, event: Event) -> Meeting {
  var next = copy self
  next.report(event)
  next
}

fn Meeting.wait(edit self, minutes: Size) {
  @model.minutes.grow_by(minutes, working(@board.plan()))
  @board.pass_time(minutes * 1m)
}

fn Meeting.is_on(self, mic: Mic) -> Bool { @model.switched_on.has(mic) }

// Returns the buttons that the plan asks people to press now.
fn Meeting.requests(self, plan: Plan) -> List<Event> {
  var requests = List<Event>()
  for seat in plan.seats {
    match seat.prompt {
      :go_on_air | :take_over_from(_) if not @is_on(seat.mic) =>
        requests.push(:interpreter_on(seat.mic))
      :hand_over_to(partner) if @is_on(partner) => requests.push(:interpreter_off(seat.mic))
      else => {}
    }
  }

  requests
}

fn keeps_every_channel(before: Plan, after: Plan) -> Bool {
  Language.all.all(language => {
    before.channels[Int(language)] is :unserved(_)
      or after.channels[Int(language)] is not :unserved(_)
  })
}

// Whether no listener has lost their channel, and nobody tired has been put to work.
fn Meeting.is_harmless(self, before: Plan, after: Plan) -> Bool {
  keeps_every_channel(before, after)
    and working(after).all(mic => working(before).has(mic) or not @model.is_tired(mic))
}

// A tired interpreter may switch off as soon as their partner is on, without looking again.
fn Meeting.check_swapping_as_told(self, plan: Plan) {
  for seat in plan.seats {
    :hand_over_to(partner) = seat.prompt else continue
    both_on = @after(:interpreter_on(partner))
    swapped = both_on.after(:interpreter_off(seat.mic)).board.plan()
    expect keeps_every_channel(plan, swapped) and keeps_every_channel(both_on.board.plan(), swapped)
  }
}

fn Meeting.obey_in_every_order(self) {
  plan = @board.plan()
  @model.check_sound(plan)
  @model.check_prompts(plan)
  check_relief_is_foretold(@board)
  @check_no_swap_is_missed(plan)
  @check_swapping_as_told(plan)
  @check_swapping_at_once(plan)

  requests = @requests(plan)
  if requests.is_empty() { @check_all_are_relieved(plan) }

  for request in requests {
    next = @after(request)
    following = next.board.plan()
    if request is :interpreter_off(tired) {
      expect @is_harmless(plan, following)
      @check_who_takes_over(tired, plan, following)
    }

    // Relief that was promised is only withdrawn for the sake of rules 3 and 5.
    if score(following) <= score(plan) {
      expect unrelieved(following).size <= unrelieved(plan).size
        or unrelieved(following).any(mic => next.is_held_up(following, mic))
    }

    next.obey_in_every_order()
  }
}

// Unless both booths are swapping, the channel goes to the partner who was named, or else to the
// other tired interpreter, whose channel the partner takes.
fn Meeting.check_who_takes_over(self, tired: Mic, before: Plan, after: Plan) {
  [partner] = before.seats.filter(seat => seat.prompt is :take_over_from(_)) else return

  channel = before.seats.first_where(seat => seat.mic == tired)?.job?.into
  heir = after.seats.first_where(seat => seat.job?.into == channel) else panic("it's served")
  expect heir.mic == partner.mic or @model.is_tired(heir.mic)
  expect working(after).has(partner.mic)
}

// Returns the tired who can't hand over yet.
fn unrelieved(plan: Plan) -> List<Mic> {
  plan.seats.filter(seat => seat.prompt is :no_relief | :relief_coming).map(seat => seat.mic)
}

// Returns everyone who could carry on, or be asked to start, if this interpreter stopped.
fn Meeting.others(self, plan: Plan, leaving: Mic) -> List<Mic> {
  fresh = @model.present.keys().filter(mic => not @model.is_tired(mic))
  fresh + working(plan).filter(mic => mic != leaving)
}

// Whether rule 3 would put someone tired to work, if this interpreter stopped.
fn Meeting.is_held_up(self, plan: Plan, leaving: Mic) -> Bool {
  others = @others(plan, leaving)
  staying = @model.switched_on.keys().filter(mic => mic != leaving)
  @model.best(others) < @model.best(others + staying)
}

// Unless a swap is under way, nobody is left waiting for relief when a swap would do no harm.
fn Meeting.check_no_swap_is_missed(self, plan: Plan) {
  if plan.seats.any(seat => seat.prompt is :hand_over_to(_)) { return }

  free = plan.seats.filter(seat => seat.prompt is :nothing and not @model.is_tired(seat.mic))
  for tired in unrelieved(plan) {
    for partner in free {
      both_on = @after(:interpreter_on(partner.mic))
      swapped = both_on.after(:interpreter_off(tired)).board.plan()
      expect not (@is_harmless(plan, swapped)
        and keeps_every_channel(both_on.board.plan(), swapped))
    }
  }
}

// Both booths may swap at the same moment, before either has seen a new plan.
fn Meeting.check_swapping_at_once(self, plan: Plan) {
  leaving = plan.seats.filter(seat => seat.prompt is :hand_over_to(_)).map(seat => seat.mic)
  coming = plan.seats.filter(seat => seat.prompt is :take_over_from(_)).map(seat => seat.mic)
  staying = @model.switched_on.keys().filter(mic => not leaving.has(mic))
  expect @model.best(staying + coming).0 >= score(plan).0
}

// Once every prompt has been obeyed, the meeting can't do without anyone tired who's still at work.
fn Meeting.check_all_are_relieved(self, plan: Plan) {
  for tired in working(plan).filter(mic => @model.is_tired(mic)) {
    expect @model.best(@others(plan, tired)).0 < score(plan).0 or @is_held_up(plan, tired)
  }
}

// Half of the interpreters work both ways between their languages, and the rest have any mix.
fn draw_interpreter(edit rng: random.Rng, mic: Mic) -> Interpreter {
  from = rng.below(3)
  into = (from + 1 + rng.below(2)) % 3
  understands = draw_languages(edit rng, Language.all[from])
  speaks = draw_languages(edit rng, Language.all[into])
  if rng.below(2) == 0 { return between(mic, understands + speaks) }
  Interpreter { mic, understands: set_of(understands), speaks: set_of(speaks) }
}

fn draw_languages(edit rng: random.Rng, needed: Language) -> List<Language> {
  var languages: List<Language> = [needed]
  if rng.below(3) == 0 { languages.push(Language.all[rng.below(3)]) }
  languages
}

test "obeying the prompts relieves the tired, and harms nobody" (seed: u32) {
  var rng = random.new(seed)
  has_indigenous_channel = rng.below(4) > 0
  var meeting = Meeting {
    board: Switchboard(Settings { has_indigenous_channel, turn: turn * 1m, rest: rest * 1m }),
    model: Model(has_indigenous_channel),
  }

  mics = List.filled_by(3 + rng.below(4), i => Mic(11 + i))
  for mic in mics { meeting.report(:joined(draw_interpreter(edit rng, mic))) }
  meeting.report(:speaker_on(1))

  for step in 0..60 {
    mic = mics[rng.below(mics.size)]
    match if step == 0 { 0 } else { rng.below(8) } {
      0 => meeting.report(declared(1, Language.all[rng.below(3)]))
      1 | 2 => meeting.report(:interpreter_on(mic))
      3 | 4 => meeting.report(:interpreter_off(mic))
      else => meeting.wait(1 + rng.below(turn))
    }

    meeting.obey_in_every_order()
  }
}

// Nobody has time to rest here, so the tired often have to go back to work. There's a one-way
// interpreter for most directions, which lets a relay go either way round.
test "as few as possible of the tired are put back to work" (seed: u32) {
  var rng = random.new(seed)
  long_rest = 1000
  var meeting = Meeting {
    board: Switchboard(Settings {
      has_indigenous_channel: true,
      turn: turn * 1m,
      rest: long_rest * 1m,
    }),
    model: Model { languages: copy Language.all, rest: long_rest },
  }

  var team: List<Interpreter> = [between(11, Language.all), draw_interpreter(edit rng, 12)]
  for from in Language.all {
    for into in Language.all.filter(each => each != from) {
      if rng.below(3) > 0 { team.push(one_way(Mic(11 + team.size), from, into)) }
    }
  }

  for who in team { meeting.report(:joined(who)) }
  meeting.report(:speaker_on(1))

  for step in 0..100 {
    mic = team[rng.below(team.size)].mic
    match if step == 0 { 0 } else { rng.below(12) } {
      0 | 1 => meeting.report(declared(1, Language.all[rng.below(3)]))
      2 => meeting.wait(turn)
      3..=6 => meeting.report(:interpreter_off(mic))
      else => meeting.report(:interpreter_on(mic))
    }
  }
}
