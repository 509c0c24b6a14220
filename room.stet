// What the daemon has reported about the room: who is there, and whose microphone is on.

import ./language { Interpreter, Language, Languages, Mic }

// Something that happened in the room. Reporting a button or a language twice changes nothing.
pub type Event =
  // A microphone on the floor was switched on.
  | speaker_on(Mic)
  | speaker_off(Mic)
  // A floor microphone's language was declared. It stands until the next declaration.
  | declared(Declaration)
  // An interpreter sat down, with their microphone off.
  | joined(Interpreter)
  | left(Mic)
  // An interpreter switched their microphone on, and so can be given a channel.
  | interpreter_on(Mic)
  | interpreter_off(Mic)
  // An interpreter pressed "finished". It changes nothing unless they're finishing.
  | finished(Mic)
  // An interpreter chose a channel to listen to while they have no job. It replaces any other.
  | chose(Choice)
  | cleared_choice(Mic)

pub data Declaration { mic: Mic, language: Language }
pub data Choice { mic: Mic, channel: Language }

// Why an event was refused. A refused event changes nothing.
pub type Refusal =
  // An interpreter already has this microphone.
  | mic_is_interpreters
  // An interpreter can't join at a floor microphone that's on.
  | mic_is_on_floor
  // No interpreter has joined at this microphone.
  | not_joined
  // The interpreter has no two languages to work between.
  | no_language_pair
  // The meeting doesn't have the channel that was chosen.
  | no_such_channel

pub type Room {
  // The floor microphones that are on, in the order they were switched on.
  pub readonly speakers: List<Mic> = [],
  pub readonly declared: Map<Mic, Language> = Map(),
  // The language that the jobs are for. It outlasts its speaker, so that interpreters keep their
  // jobs through a silence. It's none while an undeclared microphone has the floor.
  pub readonly spoken: Language? = none,
  // The last declared language to have had the floor.
  pub readonly last_spoken: Language? = none,
  // Everyone who has joined, in the order they did.
  pub readonly interpreters: List<Interpreter> = [],
  // Those whose microphones are on, in the order they were switched on.
  pub readonly on_air: List<Interpreter> = [],
}
  // A microphone belongs to one interpreter or to the floor.
  claim every i, a in @interpreters {
    not @speakers.has(a.mic) and every j, b in @interpreters {
      if a.mic == b.mic { i == j }
    }
  }
  claim every interpreter in @on_air { @interpreters.has(interpreter) }
  claim if @speakers.last() is some(mic) { @spoken == @declared.get(mic) }
  claim if @spoken is not none or @speakers.is_empty() { @spoken == @last_spoken }

pub fn Room.new() -> Room { Room {} }

// Returns the microphone that has the floor.
pub fn Room.floor(self) -> Mic? { @speakers.last() }

// Returns the language that has the floor. Unlike `spoken`, it's none in a silence.
pub fn Room.floor_language(self) -> Language? {
  if @floor() is none { none } else { @spoken }
}

// Records an event, in a meeting that has the `offered` channels. Every refusal is made here, even
// of the events that leave the room as it was.
pub fn Room.apply(edit self, event: Event, offered: Languages) fails Refusal {
  claim if fails { identical(self, old self) }

  // Nobody stays on after switching off or leaving.
  claim if event is :speaker_off(mic) { not @speakers.has(mic) }
  claim if event is :interpreter_off(mic) | :left(mic) {
    every each in @on_air { each.mic != mic }
  }

  // Nobody is on without having switched on.
  claim every mic in @speakers { (old @speakers).has(mic) or event == :speaker_on(mic) }
  claim every each in @on_air {
    (old @on_air).has(each) or event == :interpreter_on(each.mic)
  }

  match event {
    :speaker_on(mic) => {
      @refuse_interpreters(mic)
      @speakers.push_unique(mic)
    }
    :speaker_off(mic) => {
      @refuse_interpreters(mic)
      @speakers.retain(speaker => speaker != mic)
    }
    :declared(declaration) => {
      @refuse_interpreters(declaration.mic)
      @declared[declaration.mic] = declaration.language
    }
    :joined(interpreter) => {
      @refuse_interpreters(interpreter.mic)
      if @speakers.has(interpreter.mic) { fail :mic_is_on_floor }
      if not has_language_pair(interpreter) { fail :no_language_pair }
      @interpreters.push(interpreter)
    }
    :left(mic) => {
      _ = @interpreter_at(mic)
      @on_air.retain(interpreter => interpreter.mic != mic)
      @interpreters.retain(interpreter => interpreter.mic != mic)
    }
    :interpreter_on(mic) => @on_air.push_unique(@interpreter_at(mic))
    :interpreter_off(mic) => {
      _ = @interpreter_at(mic)
      @on_air.retain(interpreter => interpreter.mic != mic)
    }
    :finished(mic) | :cleared_choice(mic) => _ = @interpreter_at(mic)
    :chose(choice) => {
      _ = @interpreter_at(choice.mic)
      if not offered.has(choice.channel) { fail :no_such_channel }
    }
  }

  @spoken = if @speakers.last() is some(mic) { @declared.get(mic) } else { @last_spoken }
  @last_spoken = @spoken else @last_spoken
}

fn Room.interpreter_at(self, mic: Mic) -> Interpreter fails Refusal {
  @interpreters.first_where(interpreter => interpreter.mic == mic) else fail :not_joined
}

fn Room.refuse_interpreters(self, mic: Mic) fails Refusal {
  if @interpreters.any(interpreter => interpreter.mic == mic) { fail :mic_is_interpreters }
}

fn has_language_pair(interpreter: Interpreter) -> Bool {
  Language.all.any(from => Language.all.any(into => interpreter.can_work(from, into)))
}
