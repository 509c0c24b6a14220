// Examples of who feeds each channel and headset, of when the chair is asked to pause, and of the
// settings that are refused.

import ./cast { anne, benoit, claire, ida, joanasie, one_way, tina, ulaayu }
import ./meetings { feed_on, meeting, no_allowance, seat_of, speak, speaker, stray, three_channels }
import ./routing { Job }

test "before anyone speaks, the channels are unserved and there's nothing to pause" {
  plan = Switchboard(Settings { ..no_allowance, has_indigenous_channel: false }).plan()
  expect plan.channels == [:unserved(:no_speaker), :unserved(:no_speaker), :unserved(:not_offered)]
  expect not plan.should_pause
}

test "the channels follow a speaker through three languages" {
  var board = meeting(no_allowance, [anne, ida])
  speak(edit board, :english)
  expect board.plan().channels == [:floor(speaker), :direct(anne.mic), :direct(ida.mic)]
  speak(edit board, :french)
  expect board.plan().channels == [:direct(anne.mic), :floor(speaker), :relay(ida.mic)]
  speak(edit board, :indigenous)
  expect board.plan().channels == [:direct(ida.mic), :relay(anne.mic), :floor(speaker)]
  expect not board.plan().should_pause
}

test "a relay interpreter and their partner hear the direct interpreter" {
  var board = meeting(no_allowance, [anne, ida], off_air: [benoit, joanasie])
  speak(edit board, :indigenous)
  expect board.plan().seats.map(seat => (seat.hears, seat.job)) == [
    (some(ida.mic), some(Job { from: :english, into: :french })),
    (some(speaker), some(Job { from: :indigenous, into: :english })),
    (some(ida.mic), none),
    (some(speaker), none),
  ]
}

test "a spare interpreter who understands the speaker hears the speaker, on air or off" {
  var board = meeting(no_allowance, [anne, ida, benoit, tina], off_air: [ulaayu])
  speak(edit board, :english)
  expect board.plan().seats.count(seat => seat.job is none) == 3
  expect board.plan().seats.all(seat => seat.hears == speaker)
}

test "a spare interpreter who understands two direct channels goes on hearing the first" {
  into_french = one_way(40, :indigenous, :french)
  var board = meeting(no_allowance, [into_french], off_air: [ida, benoit])
  speak(edit board, :indigenous)
  expect seat_of(board, benoit).hears == into_french.mic

  for _ in 0..2 {
    board.report(:interpreter_on(ida.mic))
    expect seat_of(board, benoit).hears == ida.mic
  }
}

test "a relay ends when a direct interpreter goes on air, and not when they only sit down" {
  var board = meeting(no_allowance, [anne, ida], off_air: [tina])
  speak(edit board, :indigenous)
  expect feed_on(board, :french) == :relay(anne.mic)
  board.report(:interpreter_on(tina.mic))
  expect feed_on(board, :french) == :direct(tina.mic)
}

test "a handover happens when the outgoing interpreter switches off, and the relay follows it" {
  var board = meeting(no_allowance, [anne, ida], off_air: [joanasie])
  speak(edit board, :indigenous)
  board.report(:interpreter_on(joanasie.mic))
  expect feed_on(board, :english) == :direct(ida.mic)
  board.report(:interpreter_off(ida.mic))
  expect feed_on(board, :english) == :direct(joanasie.mic)
  expect seat_of(board, anne).hears == joanasie.mic
}

test "interpreters keep their jobs and channels through a silence" {
  var board = meeting(no_allowance, [anne, ida])
  speak(edit board, :indigenous)
  board.report(:speaker_off(speaker))
  expect board.plan().channels == [:direct(ida.mic), :relay(anne.mic), :unserved(:no_speaker)]
  expect seat_of(board, ida).hears is none and seat_of(board, anne).hears == ida.mic
  expect not board.plan().should_pause
}

test "the chair is asked to pause until coverage is back, even once the speaker stops" {
  var board = meeting(no_allowance, [anne, ida], off_air: [joanasie])
  speak(edit board, :indigenous)
  board.report(:left(ida.mic))
  expect board.plan().channels
    == [:unserved(:no_interpreter), :unserved(:no_interpreter), :floor(speaker)]
  expect board.plan().should_pause
  board.report(:speaker_off(speaker))
  expect board.plan().should_pause
  board.report(:interpreter_on(joanasie.mic))
  expect not board.plan().should_pause
}

test "a speaker who hasn't declared a language is heard only in the booths" {
  var board = meeting(no_allowance, [anne, ida])
  speak(edit board, :english)
  board.report(:speaker_on(stray))
  expect board.plan().channels.all(feed => feed == :unserved(:undeclared))
  expect board.plan().should_pause and seat_of(board, anne).hears == stray
}

test "interpreters don't trade channels when an undeclared microphone is pressed by mistake" {
  var board = meeting(no_allowance, [anne, tina, ulaayu])
  speak(edit board, :english)
  board.report(:interpreter_off(anne.mic))
  board.report(:speaker_on(stray))
  board.report(:speaker_off(stray))
  expect board.plan().channels == [:floor(speaker), :direct(ulaayu.mic), :direct(tina.mic)]
}

test "lengths of time are checked" {
  expect Switchboard(Settings { ..no_allowance, turn: each(0s, -1m) }) fails :turn_not_positive
  expect Switchboard(Settings { ..no_allowance, rest: each(0s, -1m) }) fails :rest_not_positive
  var board = meeting(no_allowance, [])
  expect board.pass_time(-1us) fails :elapsed_negative
}

test "an allowance is from zero to 60 seconds" {
  _ = Switchboard(Settings { ..no_allowance, allowance: each(0, 60_000_000) })
  allowance = each(-1, 60_000_001, Int.min_value(), Int.max_value())
  expect Switchboard(Settings { ..no_allowance, allowance }) fails :allowance_out_of_range
}

test "when the language changes, whoever was working gets the new channel, and not a partner" {
  var board = meeting(
    Settings { ..no_allowance, has_indigenous_channel: false },
    [anne, benoit],
    off_air: [claire],
  )
  speak(edit board, :english)
  board.pass_time(30m)
  board.report(:interpreter_off(anne.mic))
  board.report(:interpreter_on(anne.mic))
  board.report(:interpreter_on(claire.mic))
  board.report(:interpreter_off(benoit.mic))
  board.pass_time(10m)
  expect feed_on(board, :french) == :direct(claire.mic)

  // Anne has rested with her microphone on, and has been on air longer.
  speak(edit board, :french)
  expect feed_on(board, :english) == :direct(claire.mic)
}

test "a relay is turned round, if that puts fewer tired people back to work" {
  luc = one_way(40, :english, :indigenous)
  rose = one_way(41, :indigenous, :english)
  var board = meeting(three_channels, [tina, luc, rose])
  speak(edit board, :french)
  board.pass_time(30m)
  expect board.plan().channels == [:direct(tina.mic), :floor(speaker), :relay(luc.mic)]

  board.report(:interpreter_off(tina.mic))
  board.pass_time(10s)
  board.report(:interpreter_on(tina.mic))
  expect board.plan().channels == [:relay(rose.mic), :floor(speaker), :direct(tina.mic)]
  expect seat_of(board, luc).job is none and seat_of(board, luc).prompt == :nothing
}
