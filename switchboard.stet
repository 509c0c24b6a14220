// Decides which microphone feeds each language channel of an interpreted meeting. The daemon that
// carries the sound reports each event, and then asks for the plan.

// A panic would take the audio daemon down with it.
must not panic

part switchboard_proofs, switchboard_rules

import ./delay
import ./event_rules
import ./fatigue { Fatigue }
import ./finishing { Finishing, longest_allowance }
import ./finishing_proofs
import ./finishing_rules
import ./language { Language, Languages, Mic }
import ./listening
import ./listening_proofs
import ./listening_rules
import ./plain_plan
import ./plan { Plan }
import ./prompts { prompts }
import ./relief { Booths, Swap }
import ./room { Event, Refusal, Room }
import ./routing { Route }
import ./rules
import ./trial { loses_no_channel }

pub data Settings {
  // There are always English and French channels.
  has_indigenous_channel: Bool,
  // How long an interpreter works before being prompted to swap, in microseconds.
  turn: Duration,
  // How long an unbroken break has to be for them to start afresh, in microseconds.
  rest: Duration,
  // How long an interpreter has to finish their sentence, in microseconds, from zero to 60 seconds.
  // It isn't a Duration, so that even a number too large for one is refused, and doesn't abort.
  allowance: Int = 0,
}

pub type BadTime = turn_not_positive | rest_not_positive | elapsed_negative | allowance_out_of_range

// One meeting.
pub type Switchboard {
  offered: Languages,
  room: Room,
  // These are for the last declared language, so that an undeclared microphone costs nobody their
  // place.
  routes: List<Route>,
  fatigue: Fatigue,
  finishing: Finishing,
  // The channel that each interpreter has chosen to listen to. These are kept out of the room, so
  // that routing, prompts and finishing can't depend on them.
  choices: Map<Mic, Language>,
}
  claim match @room.last_spoken {
    some(spoken) => {
      routing.is_workable(@routes, @offered, spoken, @room.on_air)
        and routing.is_best(@routes, @offered, spoken, @room.on_air)
    }
    none => @routes.is_empty()
  }
  // Whoever is finishing is on air, and isn't someone who should be back at work.
  claim every each in @finishing.finishers {
    finishing_rules.can_finish(each, @offered, @room) and every route in @routes {
      if route.mic == each.mic and route.job.into == each.job.into {
        @room.floor_language() != each.language
      }
    }
  }
  // An empty seat has no choice, so nobody has one on joining.
  claim every mic, channel in @choices {
    event_rules.is_seated(@room, mic) and @offered.has(channel)
  }

// Begins a meeting in an empty room.
export fn Switchboard.new(settings: Settings) -> Switchboard fails BadTime {
  claim fails
    == (settings.turn <= 0s or settings.rest <= 0s or not (0 <= settings.allowance <= 60_000_000))
  claim if succeeds { result.finishing.allowance.micros() == settings.allowance }
  claim if succeeds {
    event_rules.is_empty(result.room) and result.finishing.finishers.is_empty()
  }

  claim if succeeds {
    result.fatigue.turn == settings.turn
      and result.fatigue.rest == settings.rest
      and every mic: Mic { result.fatigue.worked(mic) == 0s }
  }

  claim if succeeds {
    every language in Language.all {
      result.offered.has(language) == (language != :indigenous or settings.has_indigenous_channel)
    }
  }

  if settings.turn <= 0s { fail :turn_not_positive }
  if settings.rest <= 0s { fail :rest_not_positive }
  allowance = settings.allowance * 1us
  if allowance < 0s or allowance > longest_allowance { fail :allowance_out_of_range }

  offered = Languages { english: true, french: true, indigenous: settings.has_indigenous_channel }
  Switchboard {
    offered,
    room: Room(),
    routes: [],
    fatigue: Fatigue(settings.turn, settings.rest),
    finishing: Finishing(allowance),
    choices: Map(),
  }
}

// Records something that happened in the room. Ask for a new plan afterward.
export fn Switchboard.report(edit self, event: Event) fails Refusal {
  claim if event_rules.refusal(@offered, old @room, event) is some(reason) {
    fails reason
  } else {
    succeeds
  }

  claim if fails { identical(self, old self) }
  claim if succeeds { is_recorded(old self, event, self) }

  // This is what routing.tiredness_cuts_nobody_off is about, and how swaps are tried out.
  claim if succeeds
      and event is not :finished(_) | :chose(_) | :cleared_choice(_)
      and @room.last_spoken is some(spoken) {
    @routes == routing.reroute(@offered, spoken, @room.on_air, old @routes, @fatigue)
  }

  claim if event is :finished(_) { @routes == old @routes }

  // The last declared language outlasts a silence and an undeclared microphone, as the routes do.
  claim if @room.last_spoken != old @room.last_spoken {
    rules.keeps_the_work(old @routes, @routes, @room.on_air)
  }

  // Rule 9. Choosing and clearing change nothing else.
  claim if event is :chose(_) | :cleared_choice(_) {
    identical(self, Switchboard { ..old self, choices: @choices })
  }

  claim if succeeds and (old self).plan() returns shown { begins_finishings(old self, shown, self) }
  claim if succeeds { ends_finishings(old self, event, self) }

  // Rule 10.
  spec allowance = old @finishing.allowance
  claim if succeeds
      and allowance > 0s
      and (old self).plan() returns shown
      and @plan() returns next {
    finishing_rules.cuts_nobody_off(shown, next, @room, allowance)
  } by {
    the_displaced_have_time(old self, self)
  }

  // No event changes the meeting's channels, its allowance, or how tired anyone is.
  claim @finishing.allowance == old @finishing.allowance
  claim identical(self, Switchboard {
    ..old self,
    room: @room,
    routes: @routes,
    finishing: @finishing,
    choices: @choices,
  })

  had_floor = @room.floor_language()
  @room.apply(event, @offered)
  match event {
    :finished(mic) => @finishing.end(mic)
    :chose(choice) => @choices[choice.mic] = choice.channel
    :cleared_choice(mic) => _ = @choices.swap_remove(mic)
    // Any other event is about the room, so the jobs are given out again.
    else => {
      if event is :left(mic) { _ = @choices.swap_remove(mic) }

      // Everyone at work begins finishing, and `follow` ends that at once for those who carry on.
      // So it makes no difference why someone lost their channel.
      if had_floor is some(language) { @finishing.begin(language, @routes) }
      if @room.last_spoken is some(spoken) {
        @routes = routing.reroute(@offered, spoken, @room.on_air, @routes, @fatigue)
      }

      spec begun = @finishing
      @finishing.follow(@room, @routes)
      proof finishing_follows(old self, event, begun, @room, @routes, @finishing)
    }
  }
}

// Says how many microseconds have passed since the last call, or since the meeting began. Call it
// before each event, every second or so, and when a seat's time left runs out. Ask for a new plan
// afterward.
export fn Switchboard.pass_time(edit self, elapsed: Duration) fails BadTime {
  // Rule 6. Time alone takes nobody's job.
  claim identical(self, Switchboard { ..old self, fatigue: @fatigue, finishing: @finishing })

  claim @finishing.allowance == old @finishing.allowance
  claim if succeeds {
    finishing_rules.counts_down(elapsed, old @finishing.finishers, @finishing.finishers)
  }

  claim fails == (elapsed < 0s)
  claim if elapsed <= 0s { identical(self, old self) }
  claim @fatigue.turn == old @fatigue.turn and @fatigue.rest == old @fatigue.rest
  claim if elapsed > 0s and (old self).plan() returns shown {
    every mic: Mic {
      fatigue.counts_time(mic, rules.is_at_work(shown, mic), elapsed, old @fatigue, @fatigue)
    }
  }

  if elapsed < 0s { fail :elapsed_negative }

  // Interpreters keep their jobs through a silence, but it isn't work.
  working: List<Mic> = if @room.floor() is none {
    []
  } else {
    @live_routes().map(route => route.mic)
  }

  prove every mic in working {
    any route in @live_routes() { route.mic == mic }
  }

  prove if @plan() returns shown {
    every mic: Mic { rules.is_at_work(shown, mic) == working.has(mic) }
  }

  @fatigue.pass(elapsed, working)
  @finishing.pass(elapsed)
}

// Returns what each channel and each interpreter should hear now. The plan is a copy, which later
// calls don't change.
export fn Switchboard.plan(self) -> Plan {
  spec unchosen = @plan_without_choices()

  claim listening_rules.only_changes_headsets(result, unchosen)
  claim listening_rules.shows_each_choice(result, @choices)
  claim listening_rules.headsets_follow_choices(result, unchosen, @finishing.finishers)
  claim listening_rules.reaches_floor_in_four(result)
  claim listening_rules.plays_floor_or_any_channel(result)
  claim shows_the_meeting(result, self)

  var chosen = @plan_without_choices()
  listening.follow_choices(edit chosen, @choices, @finishing)
  chosen
}

// Returns the plan that the meeting would have if nobody had chosen a channel.
fn Switchboard.plan_without_choices(self) -> Plan {
  spec plain = @plan_without_allowance()
  spec finishers = @finishing.finishers

  claim finishing_rules.only_delays(result, plain)
  claim finishing_rules.reaches_floor_in_three(result)
  claim finishing_rules.plays_floor_direct_or_finishing(result)
  claim finishing_rules.headsets_follow_finishing(result, plain, finishers)
  claim finishing_rules.waits_when_needed(result, plain, finishers)
  claim shows_the_meeting(result, self)
  claim listening_proofs.is_ready(result, finishers)

  var delayed = @plan_without_allowance()
  delay.follow_finishing(edit delayed, @live_routes(), @finishing)
  delayed
}

// Returns the plan in which every job has started, and nobody has chosen a channel.
fn Switchboard.plan_without_allowance(self) -> Plan {
  claim rules.shows_the_room(result, @room)
  claim rules.reaches_floor_in_two(result)
  claim rules.plays_floor_or_direct(result)
  claim rules.headsets_follow_languages(result, @room)
  claim rules.gives_only_real_jobs(result)
  claim every seat in result.seats { seat.choice is none }
  claim finishing_proofs.has_channels_for(result, @live_routes())
  claim every language in Language.all { rules.is_truthful(result, language, @offered, @room) }
  claim if @room.spoken is some(spoken) { rules.prefers_direct(result, spoken, @room.on_air) }
  claim if @room.spoken is some(spoken) {
    rules.covers_all_it_can(result, @offered, spoken, @room.on_air)
  }

  claim rules.pauses_when_needed(result, @offered, @room)

  claim rules.prompts_the_tired(result, @fatigue)
  claim rules.asks_only_the_fresh(result, @fatigue)
  claim rules.pairs_up_swaps(result, @room)
  claim rules.leaves_no_partner_idle(result, @room, @fatigue)

  // Rule 11. The swap is tried out by `reroute`, as `report` would make it.
  claim every seat in result.seats, partner in @room.interpreters {
    if seat.prompt == :hand_over_to(partner.mic) {
      @room.spoken is some(spoken)
        and loses_no_channel(
          Booths {
            offered: @offered,
            spoken,
            on_air: @room.on_air,
            routes: @routes,
            fatigue: @fatigue,
          },
          Swap { tired: seat.mic, partner },
        )
    }
  }

  routes = @live_routes()
  plain_plan.draw_up(@offered, @room, routes, prompts(@offered, @room, routes, @fatigue))
}

// Nobody has a job while the speaker's language isn't known.
fn Switchboard.live_routes(self) -> List<Route> {
  if @room.spoken is none { [] } else { @routes }
}

// Rule 9. Two meetings that differ only in their choices have the same plan without them.
pub proof fn choices_are_left_out(a: Switchboard, b: Switchboard) {
  require differ_only_in_choices(a, b)

  claim a.plan_without_choices() == b.plan_without_choices()
}

// They still differ only in their choices after the same time and the same event. Nothing calls
// this. It's a plain function because a claim can't make a call that edits.
pub fn choices_stay_apart(
  edit a: Switchboard,
  edit b: Switchboard,
  elapsed: Duration,
  event: Event,
) {
  claim if differ_only_in_choices(old a, old b) { differ_only_in_choices(a, b) }

  a.pass_time(elapsed) catch _ {}
  b.pass_time(elapsed) catch _ {}
  a.report(event) catch _ {}
  b.report(event) catch _ {}
}
