// Examples of finishing a sentence, and of the jobs that wait for it.

import ./cast { anne, benoit, ida, joanasie, mary, one_way, set_of, tina }
import ./language { Interpreter }
import ./meetings {
  declared, elder, english, french, meeting, no_allowance, seat_of, stray, three_channels,
  two_channels,
}
import ./plan { Feed }
import ./room { Event }
import ./switchboard { Settings, Switchboard }

const waiting = Feed.unserved(:waiting)
const not_offered = Feed.unserved(:not_offered)

// Expects these channels, and no request to pause.
fn Switchboard.expect_channels(self, channels: [Feed; 3]) {
  expect @plan().channels == channels
  expect not @plan().should_pause
}

fn Switchboard.time_left(self, who: Interpreter) -> Duration? {
  seat_of(self, who).finishing?.time_left
}

test "an interpreter keeps their channel against the new speaker, for one allowance" {
  var board = meeting(two_channels, [anne], floor: english)
  board.report(:speaker_on(french))
  board.expect_channels([waiting, :finishing(anne.mic), not_offered])
  expect seat_of(board, anne).finishing?.channel == :french and board.time_left(anne) == 4s
  expect seat_of(board, anne).job == Job { from: :french, into: :english }
  expect seat_of(board, anne).hears == french

  board.pass_time(3s)
  expect board.time_left(anne) == 1s
  board.pass_time(1s)
  board.expect_channels([:direct(anne.mic), :floor(french), not_offered])
  expect seat_of(board, anne).finishing is none
}

test "with an allowance of zero, the new speaker has their channel at once" {
  var board = meeting(Settings { ..two_channels, allowance: 0 }, [anne], floor: english)
  board.report(:speaker_on(french))
  board.expect_channels([:direct(anne.mic), :floor(french), not_offered])
}

test "a new declaration begins a finishing, and a new speaker of the same language doesn't" {
  var board = meeting(two_channels, [anne], floor: english)
  board.report(declared(french, :english))
  board.report(:speaker_on(french))
  board.expect_channels([:floor(french), :direct(anne.mic), not_offered])
  board.report(declared(french, :french))
  board.expect_channels([waiting, :finishing(anne.mic), not_offered])
}

test "time runs through a silence, and the next language doesn't restart it" {
  var board = meeting(two_channels, [anne], floor: english)
  board.report(:speaker_off(english))
  board.expect_channels([:unserved(:no_speaker), :finishing(anne.mic), not_offered])
  board.pass_time(3s)
  board.report(:speaker_on(french))
  board.expect_channels([waiting, :finishing(anne.mic), not_offered])
  expect board.time_left(anne) == 1s
}

test "after a long silence, there's nothing to finish" {
  var board = meeting(two_channels, [anne], floor: english)
  board.report(:speaker_off(english))
  board.pass_time(4s)
  board.expect_channels([:unserved(:no_speaker), :direct(anne.mic), not_offered])
  board.report(:speaker_on(french))
  board.expect_channels([:direct(anne.mic), :floor(french), not_offered])
}

test "a relay finishes one allowance after its source" {
  var board = meeting(three_channels, [anne, ida], floor: elder)
  board.report(:speaker_on(french))
  board.expect_channels([:finishing(ida.mic), :finishing(anne.mic), waiting])
  expect board.time_left(ida) == 4s and board.time_left(anne) == 8s
  expect seat_of(board, anne).hears == ida.mic and seat_of(board, ida).hears == french
  var in_one_step = copy board

  board.pass_time(4s)
  board.expect_channels([waiting, :finishing(anne.mic), waiting])
  expect board.time_left(anne) == 4s
  expect seat_of(board, anne).hears == french and seat_of(board, ida).hears == french

  board.pass_time(4s)
  board.expect_channels([:direct(anne.mic), :floor(french), :relay(ida.mic)])
  expect seat_of(board, ida).hears == anne.mic
  in_one_step.pass_time(8s)
  expect in_one_step.plan() == board.plan()
}

test "a huge step ends every finishing" {
  var board =
    meeting(Settings { ..three_channels, allowance: 60_000_000 }, [anne, ida], floor: elder)
  board.report(:speaker_on(french))
  board.pass_time(Duration.from_seconds(Int.max_value()))
  board.expect_channels([:direct(anne.mic), :floor(french), :relay(ida.mic)])
}

test "a relay has one allowance from when its source goes off air" {
  var board = meeting(three_channels, [anne, ida], floor: elder)
  board.report(:speaker_on(french))
  board.pass_time(1s)
  board.report(each(Event.interpreter_off(ida.mic), :left(ida.mic)))
  expect board.time_left(anne) == 4s and seat_of(board, anne).hears == french

  // The channel that can't be covered asks for a pause at once.
  expect board.plan().channels == [waiting, :finishing(anne.mic), :unserved(:no_interpreter)]
  expect board.plan().should_pause
}

test "switching off ends a finishing, and the partner starts at once" {
  var board = meeting(two_channels, [anne, benoit], floor: english)
  board.report(:speaker_on(french))
  board.expect_channels([waiting, :finishing(anne.mic), not_offered])
  board.report(:interpreter_off(anne.mic))
  board.expect_channels([:direct(benoit.mic), :floor(french), not_offered])
}

test "a language that can't be covered asks for a pause, even while its channel is finishing" {
  var board = meeting(two_channels, [anne], floor: english)
  board.report(:speaker_on(elder))
  expect board.plan().channels == [:unserved(:no_interpreter), :finishing(anne.mic), not_offered]
  expect board.plan().should_pause
}

test "someone whose job hasn't started has nothing to finish" {
  var board = meeting(three_channels, [joanasie, anne, ida], floor: french)
  board.report(:speaker_on(elder))
  board.report(:interpreter_off(joanasie.mic))
  board.expect_channels([:finishing(anne.mic), waiting, :floor(elder)])
  expect seat_of(board, ida).job == Job { from: :indigenous, into: :english }
  board.report(:speaker_off(french))
  board.report(:speaker_off(elder))
  expect seat_of(board, ida).finishing is none
}

test "waiting for a job counts as work" {
  var board = meeting(two_channels, [anne], floor: english)
  board.pass_time(30m - 1s)
  board.report(:speaker_on(french))
  board.pass_time(1s)
  expect seat_of(board, anne).prompt == :no_relief and board.time_left(anne) == 3s
}

test "an undeclared microphone begins a finishing, which ends when the language comes back" {
  var board = meeting(two_channels, [anne], floor: english)
  board.report(:speaker_on(stray))
  expect board.plan().channels == [:unserved(:undeclared), :finishing(anne.mic), not_offered]
  expect board.plan().should_pause

  board.pass_time(3s)
  board.report(:speaker_off(stray))
  board.expect_channels([:floor(english), :direct(anne.mic), not_offered])
  expect seat_of(board, anne).finishing is none
  board.report(:speaker_on(french))
  expect board.time_left(anne) == 4s
}

const into_english = Interpreter {
  mic: 40,
  understands: set_of([:french, :indigenous]),
  speaks: set_of([:english]),
}

// Anne would get English herself when French is spoken. This relay can't.
const relay = one_way(41, :english, :french)

// Returns a meeting in which the Elder is back after a moment of French. Ida is still finishing on
// English, whose job has stayed with the partner who was given it for the French.
fn meeting_in_which_ida_is_replaced() -> Switchboard {
  var board = meeting(three_channels, [ida, into_english, relay], floor: elder)
  board.report(:speaker_on(french))
  board.pass_time(1s)
  board.report(:speaker_off(french))
  board
}

test "a finishing goes on when its language is back, until the job is on the same channel" {
  var board = meeting_in_which_ida_is_replaced()
  expect seat_of(board, ida).job is none and board.time_left(ida) == 3s

  // The relay's job is on their channel again, so they stop finishing, though it has to wait for
  // its source.
  board.expect_channels([:finishing(ida.mic), waiting, :floor(elder)])
  expect seat_of(board, relay).hears == elder

  board.report(:interpreter_off(into_english.mic))
  board.expect_channels([:direct(ida.mic), :relay(relay.mic), :floor(elder)])
}

test "a finishing relay hears their source through an undeclared microphone, and nobody else does" {
  var board = meeting(three_channels, [anne, ida, benoit], floor: elder)
  board.report(:speaker_on(stray))
  expect board.plan().seats.map(seat => seat.hears) == [some(ida.mic), some(stray), some(stray)]
}

test "in a silence, a partner hears the sentence being finished, and can take over its relay" {
  var board = meeting(three_channels, [anne, ida, benoit], floor: elder)
  board.report(:speaker_off(elder))
  expect seat_of(board, benoit).hears == ida.mic
  board.report(:interpreter_off(anne.mic))
  board.expect_channels([:finishing(ida.mic), :relay(benoit.mic), :unserved(:no_speaker)])

  // No language leaves the floor here, so Benoit has nothing to finish.
  board.report(:speaker_on(english))
  board.expect_channels([:finishing(ida.mic), :direct(benoit.mic), waiting])
}

test "nobody hears an interpreter who's on their job's channel, but finishing another language" {
  var board = meeting(two_channels, [into_english, anne], floor: french)
  board.report(:speaker_on(elder))
  expect seat_of(board, into_english).job == Job { from: :indigenous, into: :english }
  board.expect_channels([:finishing(into_english.mic), waiting, not_offered])
  expect seat_of(board, anne).hears == elder

  board.pass_time(4s)
  board.expect_channels([:direct(into_english.mic), :relay(anne.mic), not_offered])
  expect seat_of(board, anne).hears == into_english.mic
}

test "someone whose source is waiting hears the floor, and not another direct channel" {
  into_french = one_way(41, :indigenous, :french)
  var board = meeting(three_channels, [anne, ida, into_french, benoit], floor: french)
  board.report(:speaker_on(elder))
  board.expect_channels([:finishing(anne.mic), :direct(into_french.mic), :finishing(ida.mic)])
  expect seat_of(board, benoit).hears == elder

  board.pass_time(8s)  // Ida was relaying, so she has two allowances.
  expect seat_of(board, benoit).hears == ida.mic
}

test "pressing finished starts the next job, and a second press changes nothing" {
  var board = meeting(two_channels, [anne], floor: english)
  board.report(:speaker_off(english))
  board.pass_time(3s)
  board.report(:speaker_on(french))
  board.report(:finished(anne.mic))
  board.expect_channels([:direct(anne.mic), :floor(french), not_offered])

  before = board.plan()
  board.report(:finished(anne.mic))
  expect board.report(:finished(each(benoit.mic, french))) fails :not_joined
  expect board.plan() == before
}

test "a relay has one allowance from when its source presses finished" {
  var board = meeting(three_channels, [anne, ida], floor: elder)
  board.report(:speaker_on(french))
  board.pass_time(1s)
  board.report(:finished(ida.mic))
  board.expect_channels([waiting, :finishing(anne.mic), waiting])
  expect board.time_left(anne) == 4s and seat_of(board, anne).hears == french

  board.pass_time(4s - 1us)
  expect board.time_left(anne) == 1us
  board.pass_time(1us)
  board.expect_channels([:direct(anne.mic), :floor(french), :relay(ida.mic)])
  expect seat_of(board, ida).hears == anne.mic
}

test "two interpreters can be finishing different languages" {
  var board = meeting(three_channels, [anne, ida], floor: english)
  board.report(:speaker_on(french))
  board.pass_time(1s)
  board.report(:finished(anne.mic))
  board.expect_channels([:direct(anne.mic), :floor(french), :finishing(ida.mic)])
  expect board.time_left(ida) == 3s and seat_of(board, ida).hears == anne.mic

  board.pass_time(1s)
  board.report(:speaker_on(elder))
  board.expect_channels([:finishing(anne.mic), waiting, :finishing(ida.mic)])
  expect board.time_left(anne) == 4s and board.time_left(ida) == 2s
  expect board.plan().seats.all(seat => seat.hears == elder)

  board.pass_time(2s)
  board.expect_channels([:finishing(anne.mic), waiting, :floor(elder)])
  board.pass_time(2s)
  board.expect_channels([:direct(ida.mic), :relay(anne.mic), :floor(elder)])
}

test "a relay doesn't go back to a source who begins finishing again" {
  var board = meeting(three_channels, [anne, ida], floor: elder)
  board.report(:speaker_on(english))
  board.report(:finished(ida.mic))
  board.pass_time(1s)
  board.report(:speaker_on(stray))
  expect board.time_left(ida) == 4s
  expect board.time_left(anne) == 3s and seat_of(board, anne).hears == stray
}

// Returns a meeting in which Anne has just switched on, a minute into an English speech.
fn meeting_that_anne_joins(settings: Settings, on_air: [Interpreter]) -> Switchboard {
  var board = meeting(settings, on_air, floor: english)
  board.report(:joined(anne))
  board.pass_time(1m)
  expect board.plan().channels[Int(Language.french)] == :direct(tina.mic)
  board.report(:interpreter_on(anne.mic))
  board
}

test "someone who's moved finishes on their old channel" {
  var board = meeting_that_anne_joins(three_channels, [tina])
  board.expect_channels([:floor(english), :finishing(tina.mic), waiting])
  expect board.time_left(tina) == 4s
  expect seat_of(board, tina).job?.into == :indigenous and seat_of(board, anne).job?.into == :french

  if each(true, false) { board.pass_time(4s) } else { board.report(:finished(tina.mic)) }
  board.expect_channels([:floor(english), :direct(anne.mic), :direct(tina.mic)])
}

test "with an allowance of zero, a move is made at once" {
  board = meeting_that_anne_joins(no_allowance, [tina])
  board.expect_channels([:floor(english), :direct(anne.mic), :direct(tina.mic)])
}

test "a relay whose source is moved finishes one allowance after them" {
  var board = meeting_that_anne_joins(three_channels, [tina, mary])
  board.expect_channels([:floor(english), :finishing(tina.mic), :finishing(mary.mic)])
  expect board.time_left(tina) == 4s and board.time_left(mary) == 8s
  expect seat_of(board, mary).hears == tina.mic

  board.pass_time(4s)
  board.expect_channels([:floor(english), :direct(anne.mic), :finishing(mary.mic)])
  board.pass_time(4s)
  board.expect_channels([:floor(english), :direct(anne.mic), :direct(tina.mic)])
}

test "a relay whose source switches off finishes, until the source is back" {
  var board = meeting(three_channels, [anne, ida], floor: french)
  board.pass_time(1m)
  board.report(:interpreter_off(anne.mic))
  expect board.plan().channels == [:unserved(:no_interpreter), :floor(french), :finishing(ida.mic)]
  expect board.plan().should_pause
  expect board.time_left(ida) == 4s and seat_of(board, ida).hears == french

  board.pass_time(1s)
  board.report(:interpreter_on(anne.mic))
  board.expect_channels([:direct(anne.mic), :floor(french), :relay(ida.mic)])
  expect board.plan().seats.all(seat => seat.finishing is none)
}

test "a move during a silence leaves nothing to finish" {
  var board = meeting(three_channels, [tina], floor: english)
  board.report(:speaker_off(english))
  board.pass_time(4s)
  board.report(:joined(anne))
  board.report(:interpreter_on(anne.mic))
  board.expect_channels([:unserved(:no_speaker), :direct(anne.mic), :direct(tina.mic)])
}

test "a relay who keeps their job doesn't finish, even if their new source has to wait" {
  var board = meeting(three_channels, [into_english, ida, anne], floor: french)
  board.report(:speaker_on(elder))
  board.pass_time(4s)
  board.expect_channels([:direct(into_english.mic), :relay(anne.mic), :finishing(ida.mic)])

  board.report(:interpreter_off(into_english.mic))
  board.expect_channels([waiting, waiting, :finishing(ida.mic)])
  board.pass_time(4s)
  board.expect_channels([:direct(ida.mic), :relay(anne.mic), :floor(elder)])
}

test "a new language goes to whoever was working, and not to a spare partner's open microphone" {
  var board = meeting(two_channels, [anne], floor: english)
  board.pass_time(30m)
  board.report(:joined(benoit))
  board.report(:interpreter_on(benoit.mic))
  board.report(:speaker_off(english))
  for (speaker, length) in [(elder, 1m), (english, 10m)] {
    board.report(:speaker_on(speaker))
    board.pass_time(length)
    board.report(:speaker_off(speaker))
  }

  if each(false, true) { board.report(:speaker_on(stray)) }
  board.report(:speaker_on(french))
  board.expect_channels([waiting, :finishing(benoit.mic), not_offered])
  expect seat_of(board, anne).job is none
  board.pass_time(4s)
  board.expect_channels([:direct(benoit.mic), :floor(french), not_offered])
}

test "a language that's declared just after the button leaves a sentence that nobody spoke" {
  var board = meeting(three_channels, [anne, ida], floor: french)
  board.pass_time(1m)
  board.report(:speaker_off(french))
  board.pass_time(1m)

  var declared_first = copy board
  declared_first.report(declared(french, :english))
  declared_first.report(:speaker_on(french))
  declared_first.expect_channels([:floor(french), :direct(anne.mic), :direct(ida.mic)])

  board.report(:speaker_on(french))
  board.report(declared(french, :english))
  board.expect_channels([:finishing(anne.mic), waiting, :finishing(ida.mic)])
  expect board.time_left(anne) == 4s and board.time_left(ida) == 8s
}

test "a remark that's shorter than the allowance can reach no channel" {
  var board = meeting(two_channels, [anne], floor: english)
  board.pass_time(1m)
  board.report(:speaker_on(french))
  for elapsed in [0s, 1s, 1s, 1s] {
    board.pass_time(elapsed)
    board.expect_channels([waiting, :finishing(anne.mic), not_offered])
  }

  board.report(:speaker_off(french))
  board.expect_channels([:floor(english), :direct(anne.mic), not_offered])
  expect seat_of(board, anne).finishing is none
}

test "a forgotten microphone gets the floor between speakers, and counts as work" {
  var board = meeting(two_channels, [anne], floor: english)
  board.report(:speaker_on(french))
  board.pass_time(1m)
  board.report(:speaker_off(french))
  expect board.plan().floor == english and board.time_left(anne) == 4s
  board.expect_channels([:finishing(anne.mic), waiting, not_offered])

  board.pass_time(28m + 59s)
  expect seat_of(board, anne).prompt == :nothing
  board.pass_time(1s)
  expect seat_of(board, anne).prompt == :no_relief
}
