// Examples of choosing a channel to listen to.

import ./cast { anne, benoit, ida, mary, one_way }
import ./meetings {
  chose, elder, english, feed_on, french, meeting, seat_of, stray, three_channels, two_channels,
}
import ./switchboard { Switchboard }

test "a seat shows its choice until it's changed or cleared" {
  var board = meeting(two_channels, [anne], off_air: [benoit], floor: english)
  before = board.plan()
  expect seat_of(board, benoit).choice is none

  for channel in [Language.french, :french, :english] {
    board.report(chose(benoit, channel))
    expect seat_of(board, benoit).choice == channel and seat_of(board, anne).choice is none
  }

  for _ in 0..2 {
    board.report(:cleared_choice(benoit.mic))
    expect board.plan() == before
  }
}

test "a channel that the meeting doesn't have is refused, and the old choice stays" {
  var board = meeting(two_channels, [anne], off_air: [benoit], floor: english)
  board.report(chose(benoit, :french))
  before = board.plan()
  expect board.report(chose(benoit, :indigenous)) fails :no_such_channel
  expect board.plan() == before and seat_of(board, benoit).hears == anne.mic
}

test "a choice goes when its interpreter leaves, and an empty seat can't choose or clear" {
  var board = meeting(two_channels, [anne], off_air: [benoit], floor: english)
  board.report(chose(benoit, :french))
  board.report(:left(benoit.mic))
  for event in [chose(benoit, :french), chose(benoit, :indigenous), :cleared_choice(benoit.mic)] {
    expect board.report(event) fails :not_joined
  }

  board.report(:joined(benoit))
  expect seat_of(board, benoit).choice is none and seat_of(board, benoit).hears == english
}

test "a partner with no job hears the channel that they choose, until they clear it" {
  var board = meeting(two_channels, [anne], off_air: [benoit], floor: english)
  expect seat_of(board, benoit).hears == english
  board.report(chose(benoit, :french))
  expect seat_of(board, benoit).hears == anne.mic
  board.report(chose(benoit, :english))
  expect seat_of(board, benoit).hears == english
  board.report(chose(benoit, :french))
  board.report(:cleared_choice(benoit.mic))
  expect seat_of(board, benoit).hears == english
}

test "a choice follows its channel through a finishing, to the new speaker" {
  var board = meeting(two_channels, [anne], off_air: [benoit], floor: english)
  board.report(chose(benoit, :french))
  board.report(:speaker_on(french))
  expect feed_on(board, :french) == :finishing(anne.mic)
    and seat_of(board, benoit).hears == anne.mic
  board.pass_time(4s)
  expect feed_on(board, :french) == :floor(french) and seat_of(board, benoit).hears == french
}

test "a channel that's waiting isn't played until its job starts" {
  var board = meeting(two_channels, [anne], off_air: [benoit], floor: english)
  board.report(chose(benoit, :english))
  board.report(:speaker_on(french))
  expect feed_on(board, :english) == :unserved(:waiting)
  expect seat_of(board, benoit).hears == french and seat_of(board, benoit).choice == :english
  board.pass_time(4s)
  expect seat_of(board, benoit).hears == anne.mic
}

test "a choice can play a language that isn't understood, or a relay until it's unserved" {
  var board = meeting(three_channels, [anne, ida], off_air: [benoit], floor: elder)
  expect board.plan().channels == [:direct(ida.mic), :relay(anne.mic), :floor(elder)]
  expect seat_of(board, benoit).hears == ida.mic
  board.report(chose(benoit, :indigenous))
  expect seat_of(board, benoit).hears == elder
  board.report(chose(benoit, :french))
  expect seat_of(board, benoit).hears == anne.mic

  board.report(:interpreter_off(anne.mic))
  expect feed_on(board, :french) == :unserved(:no_interpreter) and board.plan().should_pause
  expect seat_of(board, benoit).hears == ida.mic
}

test "a choice is kept through a job, and only played without one" {
  var board = meeting(three_channels, [anne, ida], floor: english)
  board.report(chose(anne, :indigenous))
  at_work = board.plan()
  expect feed_on(board, :french) == :direct(anne.mic)
  expect seat_of(board, anne).hears == english and seat_of(board, anne).choice == :indigenous

  board.report(:interpreter_off(anne.mic))
  expect seat_of(board, anne).hears == ida.mic
  board.report(:interpreter_on(anne.mic))
  expect board.plan() == at_work
}

test "a choice isn't played while a job is waiting" {
  var board = meeting(three_channels, [anne, ida], floor: english)
  board.report(chose(anne, :indigenous))
  board.report(:speaker_on(elder))
  board.report(:finished(anne.mic))
  expect board.plan().channels == [:unserved(:waiting), :unserved(:waiting), :finishing(ida.mic)]
  expect seat_of(board, anne).hears == elder
}

test "a choice follows its channel through a handover" {
  var board = meeting(two_channels, [anne, benoit], off_air: [ida], floor: english)
  board.report(chose(ida, :french))
  expect seat_of(board, ida).hears == anne.mic
  board.report(:interpreter_off(anne.mic))
  expect feed_on(board, :french) == :direct(benoit.mic) and seat_of(board, ida).hears == benoit.mic
}

fn Switchboard.headsets(self) -> List<Mic?> { @plan().seats.map(seat => seat.hears) }

test "someone who's finishing with no job hears their choice, unless it's their own channel" {
  var board = meeting(three_channels, [anne, ida], floor: english)
  board.report(chose(anne, :indigenous))
  board.report(:speaker_on(stray))
  expect seat_of(board, anne).job is none and seat_of(board, anne).hears == ida.mic

  board.report(chose(anne, :french))
  expect feed_on(board, :french) == :finishing(anne.mic)
  expect seat_of(board, anne).hears == stray and seat_of(board, anne).choice == :french
}

test "a finishing relay with no job hears their source, and then their choice" {
  relay = one_way(41, :english, :indigenous)
  into_french = one_way(42, :indigenous, :french)
  var board = meeting(three_channels, [relay, into_french, anne, ida], floor: french)
  board.report(chose(relay, :french))
  board.report(:speaker_on(elder))
  expect board.plan().channels
    == [:finishing(anne.mic), :direct(into_french.mic), :finishing(relay.mic)]
  expect seat_of(board, relay).job is none and seat_of(board, relay).hears == anne.mic

  board.pass_time(4s)
  expect feed_on(board, :indigenous) == :finishing(relay.mic)
  expect seat_of(board, relay).hears == into_french.mic
}

test "nobody is played a relay of their own output" {
  var board = meeting(three_channels, [anne, ida], off_air: [benoit], floor: elder)
  for who in [ida, benoit] { board.report(chose(who, :french)) }
  board.report(:speaker_on(stray))
  expect board.headsets() == [some(ida.mic), some(stray), some(anne.mic)]

  // Ida has stopped, so Anne no longer hears her.
  board.report(:finished(ida.mic))
  expect board.headsets() == [some(stray), some(anne.mic), some(anne.mic)]
}

test "if two who are finishing choose each other's channels, whoever joined last goes without" {
  var board = meeting(three_channels, [anne, ida], floor: english)
  board.report(:speaker_on(stray))
  board.report(chose(ida, :french))
  expect board.headsets() == [some(stray), some(anne.mic)]
  board.report(chose(anne, :indigenous))
  expect board.headsets() == [some(ida.mic), some(stray)]
}

test "three who are finishing can make a chain, but not a loop" {
  into_french = one_way(41, :english, :french)
  var board = meeting(three_channels, [into_french, ida, anne], off_air: [benoit], floor: english)
  board.report(:speaker_on(french))
  board.report(:speaker_on(stray))
  expect board.plan().channels
    == [:finishing(anne.mic), :finishing(into_french.mic), :finishing(ida.mic)]

  board.report(chose(into_french, :indigenous))
  board.report(chose(ida, :english))
  for who in [anne, benoit] { board.report(chose(who, :french)) }
  expect board.headsets() == [some(ida.mic), some(anne.mic), some(stray), some(into_french.mic)]
}

test "a relay who's replaced hears their chosen channel once they've stopped finishing on it" {
  var board = meeting(three_channels, [anne, ida], off_air: [mary], floor: french)
  board.report(chose(ida, :indigenous))
  board.pass_time(1m)
  expect feed_on(board, :indigenous) == :relay(ida.mic) and seat_of(board, ida).hears == anne.mic

  board.report(:interpreter_on(mary.mic))
  expect feed_on(board, :indigenous) == :finishing(ida.mic)
  expect seat_of(board, ida).finishing?.time_left == 4s
  expect seat_of(board, ida).job is none and seat_of(board, ida).hears == anne.mic

  board.pass_time(4s)
  expect feed_on(board, :indigenous) == :direct(mary.mic) and seat_of(board, ida).hears == mary.mic
}
