// What each event should do to the room's record, which is where the rules in rules.stet begin.
// None of this uses the code that follows events.

import ./language { Interpreter, Language, Languages, Mic }
import ./room { Event, Refusal, Room }

// Returns why an event has to be refused, or none if it has to be accepted.
pub spec fn refusal(offered: Languages, room: Room, event: Event) -> Refusal? {
  match event {
    :speaker_on(mic) | :speaker_off(mic) => if is_seated(room, mic) {
      :mic_is_interpreters
    } else {
      none
    }
    :declared(said) => if is_seated(room, said.mic) { :mic_is_interpreters } else { none }
    :joined(who) => {
      if is_seated(room, who.mic) { return :mic_is_interpreters }
      if room.speakers.has(who.mic) { return :mic_is_on_floor }
      if can_interpret(who) { none } else { :no_language_pair }
    }
    :left(mic)
        | :interpreter_on(mic)
        | :interpreter_off(mic)
        | :finished(mic)
        | :cleared_choice(mic) => {
      if is_seated(room, mic) { none } else { :not_joined }
    }
    :chose(choice) => {
      if not is_seated(room, choice.mic) { return :not_joined }
      if offered.has(choice.channel) { none } else { :no_such_channel }
    }
  }
}

pub spec fn is_seated(room: Room, mic: Mic) -> Bool {
  any who in room.interpreters { who.mic == mic }
}

spec fn can_interpret(who: Interpreter) -> Bool {
  (who.understands.english and (who.speaks.french or who.speaks.indigenous))
    or (who.understands.french and (who.speaks.english or who.speaks.indigenous))
    or (who.understands.indigenous and (who.speaks.english or who.speaks.french))
}

pub spec fn is_empty(room: Room) -> Bool {
  room.speakers.is_empty()
    and room.declared.is_empty()
    and room.spoken is none
    and room.last_spoken is none
    and room.interpreters.is_empty()
    and room.on_air.is_empty()
}

// The rest say what an accepted event does. Between them, they cover all of the record, and the
// choices of channel that are kept beside it.

pub spec fn follows_speakers(before: Room, event: Event, after: Room) -> Bool {
  match event {
    :speaker_on(mic) if not before.speakers.has(mic) => after.speakers == before.speakers + [mic]
    :speaker_off(mic) => after.speakers == before.speakers.filter(each => each != mic)
    else => after.speakers == before.speakers
  }
}

pub spec fn follows_declarations(before: Room, event: Event, after: Room) -> Bool {
  every mic: Mic {
    if event is :declared(said) and said.mic == mic {
      after.declared.get(mic) == said.language
    } else {
      after.declared.get(mic) == before.declared.get(mic)
    }
  }
}

// The language is what the floor's microphone declared. In a silence, it's the last one that had
// the floor, and a microphone that declared none doesn't count.
pub spec fn follows_language(before: Room, after: Room) -> Bool {
  match after.speakers.last() {
    some(mic) if after.declared.get(mic) is some(language) =>
      after.spoken == language and after.last_spoken == language
    some(_) => after.spoken is none and after.last_spoken == before.last_spoken
    none => after.spoken == before.last_spoken and after.last_spoken == before.last_spoken
  }
}

pub spec fn follows_seats(before: Room, event: Event, after: Room) -> Bool {
  match event {
    :joined(who) => after.interpreters == before.interpreters + [who]
    :left(mic) => after.interpreters == before.interpreters.filter(each => each.mic != mic)
    else => after.interpreters == before.interpreters
  }
}

pub spec fn follows_on_air(before: Room, event: Event, after: Room) -> Bool {
  match event {
    :interpreter_on(mic) => every who in before.interpreters {
      if who.mic == mic {
        after.on_air == if before.on_air.has(who) { before.on_air } else { before.on_air + [who] }
      }
    }
    :interpreter_off(mic) | :left(mic) =>
      after.on_air == before.on_air.filter(each => each.mic != mic)
    else => after.on_air == before.on_air
  }
}

pub spec fn follows_choices(
  before: Map<Mic, Language>,
  event: Event,
  after: Map<Mic, Language>,
) -> Bool {
  every mic: Mic {
    match event {
      :chose(choice) if choice.mic == mic => after.get(mic) == choice.channel
      :cleared_choice(at) | :left(at) if at == mic => after.get(mic) is none
      else => after.get(mic) == before.get(mic)
    }
  }
}
