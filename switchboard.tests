import ./cast { anne, benoit, ida, joanasie, tina }
import ./language { Interpreter, Language, Mic }
import ./plan { Seat, Feed }
import ./room { Declaration }
import ./routing { Job }

const speaker: Mic = 1

// Returns a meeting in three languages, in which nobody has spoken yet.
fn meeting(on_air: [Interpreter], resting: [Interpreter] = []) -> Switchboard {
  var board = Switchboard(has_indigenous_channel: true)
  for interpreter in on_air + resting { board.report(:joined(interpreter)) }
  for interpreter in on_air { board.report(:interpreter_on(interpreter.mic)) }
  board
}

fn Switchboard.speak(edit self, language: Language) {
  @report(:declared(Declaration { mic: speaker, language }))
  @report(:speaker_on(speaker))
}

fn Switchboard.feed(self, language: Language) -> Feed { @plan().channels[Int(language)] }

fn Switchboard.seat(self, who: Interpreter) -> Seat {
  @plan().seats.first_where(seat => seat.mic == who.mic) else panic("they've joined")
}

test "before anyone speaks, the channels are unserved and there's nothing to pause" {
  plan = Switchboard(has_indigenous_channel: false).plan()
  expect plan.channels == [:unserved(:no_speaker), :unserved(:no_speaker), :unserved(:not_offered)]
  expect not plan.should_pause
}

test "the channels follow a speaker through three languages" {
  var board = meeting([anne, ida])
  board.speak(:english)
  expect board.plan().channels == [:floor(speaker), :direct(anne.mic), :direct(ida.mic)]
  board.speak(:french)
  expect board.plan().channels == [:direct(anne.mic), :floor(speaker), :relay(ida.mic)]
  board.speak(:indigenous)
  expect board.plan().channels == [:direct(ida.mic), :relay(anne.mic), :floor(speaker)]
  expect not board.plan().should_pause
}

test "a relay interpreter and their partner hear the direct interpreter" {
  var board = meeting([anne, ida], resting: [benoit, joanasie])
  board.speak(:indigenous)
  expect board.plan().seats.map(seat => (seat.hears, seat.job)) == [
    (some(ida.mic), some(Job { from: :english, into: :french })),
    (some(speaker), some(Job { from: :indigenous, into: :english })),
    (some(ida.mic), none),
    (some(speaker), none),
  ]
}

test "a relay ends when a direct interpreter goes on air, and not when they only sit down" {
  var board = meeting([anne, ida], resting: [tina])
  board.speak(:indigenous)
  expect board.feed(:french) == :relay(anne.mic)
  board.report(:interpreter_on(tina.mic))
  expect board.feed(:french) == :direct(tina.mic)
}

test "a handover happens when the outgoing interpreter switches off, and the relay follows it" {
  var board = meeting([anne, ida], resting: [joanasie])
  board.speak(:indigenous)
  board.report(:interpreter_on(joanasie.mic))
  expect board.feed(:english) == :direct(ida.mic)
  board.report(:interpreter_off(ida.mic))
  expect board.feed(:english) == :direct(joanasie.mic)
  expect board.seat(anne).hears == joanasie.mic
}

test "interpreters can finish their sentence after the speaker switches off" {
  var board = meeting([anne, ida])
  board.speak(:indigenous)
  board.report(:speaker_off(speaker))
  expect board.plan().channels == [:direct(ida.mic), :relay(anne.mic), :unserved(:no_speaker)]
  expect board.seat(ida).hears is none and board.seat(anne).hears == ida.mic
  expect not board.plan().should_pause
}

test "the chair is asked to pause until coverage is back, even once the speaker stops" {
  var board = meeting([anne, ida], resting: [joanasie])
  board.speak(:indigenous)
  board.report(:left(ida.mic))
  expect board.plan().channels
    == [:unserved(:no_interpreter), :unserved(:no_interpreter), :floor(speaker)]
  expect board.plan().should_pause
  board.report(:speaker_off(speaker))
  expect board.plan().should_pause
  board.report(:interpreter_on(joanasie.mic))
  expect not board.plan().should_pause
}

test "a speaker who hasn't declared a language is heard only in the booths" {
  var board = meeting([anne, ida])
  board.speak(:english)
  board.report(:speaker_on(2))
  expect board.plan().channels.all(feed => feed == :unserved(:undeclared))
  expect board.plan().should_pause and board.seat(anne).hears == 2
}
