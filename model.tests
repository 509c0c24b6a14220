// The slow model that generated meetings are checked against, which is written from the spec and
// the notes. It finds the best coverage by trying every use of every interpreter.

import random
import ./cast { anne, benoit, ida, joanasie, one_way, set_of, tina, ulaayu }
import ./language { Interpreter, Language, Mic }
import ./meetings { declared }
import ./plan { Plan }
import ./room { Event }
import ./routing { Job }
import ./switchboard { Switchboard }

pub const turn = 6
pub const rest = 4

// The last two share microphones with the first two, and speakers sometimes press Anne's.
const people = [
  anne,
  benoit,
  ida,
  joanasie,
  tina,
  ulaayu,
  one_way(anne.mic, :french, :english),
  Interpreter {
    mic: benoit.mic,
    understands: set_of([:english, :french]),
    speaks: set_of([:indigenous]),
  },
]

const floor_mics: [Mic; 4] = [1, 2, 3, anne.mic]

pub data Model {
  languages: List<Language>,
  rest: Int = rest,
  speakers: List<Mic> = [],
  declared: Map<Mic, Language> = Map(),
  spoken: Language? = none,
  // Each declared language that has had the floor.
  history: List<Language> = [],
  present: Map<Mic, Interpreter> = Map(),
  switched_on: Set<Mic> = Set(),
  choices: Map<Mic, Language> = Map(),
  // Who was interpreting in each minute so far.
  minutes: List<List<Mic>> = [],
}

pub fn Model.new(has_indigenous_channel: Bool) -> Model {
  Model { languages: Language.all.filter(each => each != :indigenous or has_indigenous_channel) }
}

// Returns whether the event is accepted.
pub fn Model.apply(edit self, event: Event) -> Bool {
  match event {
    :speaker_on(mic) | :speaker_off(mic) if @present.has(mic) => return false
    :speaker_on(mic) => if not @speakers.has(mic) { @speakers.push(mic) }
    :speaker_off(mic) => @speakers = @speakers.filter(other => other != mic)
    :declared(said) if @present.has(said.mic) => return false
    :declared(said) => @declared[said.mic] = said.language
    :joined(who) if @present.has(who.mic) or @speakers.has(who.mic) => return false
    :joined(who) => @present[who.mic] = who
    :left(mic)
        | :interpreter_on(mic)
        | :interpreter_off(mic)
        | :finished(mic)
        | :cleared_choice(mic) if not @present.has(mic) => return false
    :left(mic) => {
      @present.retain((other, _) => other != mic)
      @choices.retain((other, _) => other != mic)
      _ = @switched_on.swap_remove(mic)
    }
    :interpreter_on(mic) => _ = @switched_on.add(mic)
    :interpreter_off(mic) => _ = @switched_on.swap_remove(mic)
    :finished(_) => {}
    :chose(choice) if not (@present.has(choice.mic) and @languages.has(choice.channel)) =>
      return false
    :chose(choice) => @choices[choice.mic] = choice.channel
    :cleared_choice(mic) => @choices.retain((other, _) => other != mic)
  }

  @spoken = if @speakers.last() is some(mic) { @declared.get(mic) } else { @history.last() }
  if @spoken is some(language) { @history.push(language) }
  true
}

pub fn Model.is_tired(self, mic: Mic) -> Bool {
  var worked = 0, idle = 0
  for working in @minutes {
    if working.has(mic) { (worked, idle) = (worked + 1, 0) } else { idle += 1 }
    if idle >= @rest { worked = 0 }
  }

  worked >= turn
}

// Returns the most channels that these microphones can serve, and the most of those that are
// direct.
pub fn Model.best(self, mics: [Mic]) -> (Int, Int) {
  spoken = @spoken else return (0, 0)
  team = @present.values().filter(who => mics.has(who.mic))
  best_from([spoken], @languages.filter(language => language != spoken), team)
}

fn best_from(heard: [Language], wanted: [Language], team: [Interpreter]) -> (Int, Int) {
  var best = (0, 0)
  for who in team {
    for into in wanted.filter(language => who.speaks.has(language)) {
      if not heard.any(language => who.understands.has(language)) { continue }
      (served, direct) = best_from(
        heard + [into],
        wanted.filter(language => language != into),
        team.filter(other => other != who),
      )

      best = max(best, (served + 1, direct + if who.understands.has(heard[0]) { 1 } else { 0 }))
    }
  }

  best
}

pub fn score(plan: Plan) -> (Int, Int) {
  direct = plan.channels.count(feed => feed is :direct(_))
  (direct + plan.channels.count(feed => feed is :relay(_)), direct)
}

pub fn working(plan: Plan) -> List<Mic> {
  plan.channels.filter_map(feed => if feed is :direct(mic) | :relay(mic) { mic } else { none })
}

pub fn Model.check_sound(self, plan: Plan) {
  expect plan.floor == @speakers.last()
  expect plan.seats.map(seat => seat.mic) == @present.keys()
  expect score(plan) == @best(@switched_on.keys())
  expect working(plan).all(mic => @switched_on.has(mic))
  expect plan.should_pause == match @spoken {
    some(spoken) => working(plan).size < @languages.count(language => language != spoken)
    none => not @speakers.is_empty()
  }

  expect plan.seats.all(seat => (seat.job is not none) == working(plan).has(seat.mic))
  check_no_loop(plan)
}

pub fn check_no_loop(plan: Plan) {
  for seat in plan.seats {
    // Follow the sound upstream from this headset.
    var passed = [seat.mic].map(mic => mic), source = seat.hears
    while plan.seats.first_where(other => source == other.mic) is some(upstream) {
      expect not passed.has(upstream.mic)
      passed.push(upstream.mic)
      source = upstream.hears
    }

    expect source == plan.floor
  }
}

pub fn Model.check_prompts(self, plan: Plan) {
  on = @switched_on.keys()
  for seat in plan.seats {
    is_due = working(plan).has(seat.mic) and @is_tired(seat.mic)
    expect (seat.prompt is :hand_over_to(_) | :no_relief | :relief_coming) == is_due
    if seat.prompt is :take_over_from(_) | :go_on_air { expect not @is_tired(seat.mic) }

    // A swap is put to both partners, and loses no channel.
    if seat.prompt is :hand_over_to(partner) {
      expect plan.seats.any(
        other => other.mic == partner and other.prompt == :take_over_from(seat.mic)
      )
      expect @best(on.filter(mic => mic != seat.mic) + [partner]).0 >= score(plan).0
    }

    // Nobody goes without relief while a partner has nothing to do, unless the two of them would
    // serve more channels than the partner could once they'd swapped.
    if seat.prompt is :no_relief | :relief_coming and seat.job is some(job) {
      for other in plan.seats.filter(each => each.job is none and each.prompt is :nothing) {
        expect @is_tired(other.mic)
          or not @can_do(other.mic, job)
          or @best(on.filter(mic => mic != seat.mic) + [other.mic]).0 < @best(on + [other.mic]).0
      }
    }
  }

  // If those who are asked switch on, the coverage is as good as it can be without the tired.
  asked =
    plan.seats.filter(seat => seat.prompt is :go_on_air | :take_over_from(_)).map(seat => seat.mic)
  possible = @best(on + @present.keys().filter(mic => not @is_tired(mic)))
  expect @best(on + asked) == possible
  if possible == score(plan) { expect plan.seats.all(seat => seat.prompt is not :go_on_air) }
}

// Of the tired who can't hand over yet, relief is coming for just those who can once everyone who's
// called on air has switched on. The seats are in the order that people joined.
pub fn check_relief_is_foretold(board: Switchboard) {
  plan = board.plan()
  var obeyed = copy board
  for seat in plan.seats.filter(each => each.prompt is :go_on_air) {
    obeyed.report(:interpreter_on(seat.mic))
  }

  later = obeyed.plan()
  for at, seat in plan.seats {
    if seat.prompt is :no_relief | :relief_coming {
      expect (seat.prompt is :relief_coming) == (later.seats[at].prompt is :hand_over_to(_))
    }
  }
}

// A direct interpreter who's still on air keeps their channel, unless moving them does some good.
// Sparing someone who's tired counts.
pub fn Model.check_nobody_is_moved(self, before: Plan, plan: Plan) {
  fit = @fit_to_work(before)
  team = if working(plan).all(mic => fit.has(mic)) { fit } else { @switched_on.keys() }
  for language in Language.all {
    :direct(mic) = before.channels[Int(language)] else continue
    who = @present.get(mic) else continue
    if not @switched_on.has(mic) or plan.channels[Int(language)] == :direct(mic) { continue }

    var pinned = Model { ..self, minutes: [] }
    pinned.present[mic] = Interpreter { ..who, speaks: set_of([language]) }
    expect pinned.best(team) < score(plan)
  }
}

// Returns those on air who aren't tired, or who were at work already.
fn Model.fit_to_work(self, before: Plan) -> List<Mic> {
  @switched_on.keys().filter(mic => working(before).has(mic) or not @is_tired(mic))
}

// Each person who's tired is only put back to work if no fewer of them could serve as many channels
// with as few relays.
pub fn Model.check_the_tired_are_spared(self, before: Plan, plan: Plan) {
  fit = @fit_to_work(before)
  put_back = working(plan).count(mic => not fit.has(mic))
  if put_back > 0 { expect @best(fit) < score(plan) }
  if put_back > 1 {
    expect @switched_on.all(mic => @best(fit + [mic]) < score(plan))
  }
}

// At a change of language, an open microphone takes no job from someone who was working.
pub fn Model.check_the_work_is_kept(self, before: Plan, plan: Plan) {
  dropped = working(before).filter(mic => @switched_on.has(mic) and not working(plan).has(mic))
  for seat in plan.seats.filter(each => not working(before).has(each.mic)) {
    job = seat.job else continue
    expect not dropped.any(mic => @can_do(mic, job))
  }
}

fn Model.can_do(self, mic: Mic, job: Job) -> Bool {
  who = @present.get(mic) else panic("they've joined")
  who.understands.has(job.from) and who.speaks.has(job.into)
}

// Events that add people and switch them on are the commoner, so that the booths are often busy.
pub fn draw_event(edit rng: random.Rng) -> Event {
  who = people[rng.below(people.size)]
  mic = floor_mics[rng.below(floor_mics.size)]
  match rng.below(12) {
    0 => :speaker_on(mic)
    1 => :speaker_off(mic)
    2 | 3 => declared(mic, Language.all[rng.below(3)])
    4 | 5 => :joined(who)
    6 => :left(who.mic)
    7 | 8 => :interpreter_off(who.mic)
    else => :interpreter_on(who.mic)
  }
}
