// Examples of who gets tired, who is asked to relieve them, and who is called on air.

import ./cast { anne, benoit, claire, ida, joanasie, mary, one_way, set_of, tina, ulaayu }
import ./meetings {
  declared, english, feed_on, meeting, no_allowance, seat_of, speak, speaker, stray, three_channels,
  two_channels,
}
import ./room { Event }
import ./switchboard { Settings, Switchboard }

fn Switchboard.prompts(self) -> List<Prompt> { @plan().seats.map(seat => seat.prompt) }

test "a refused, negative time is neither work nor rest" {
  var board = meeting(no_allowance, [anne, ida])
  speak(edit board, :english)
  board.pass_time(30m)
  board.report(:interpreter_off(ida.mic))
  board.pass_time(10m - 1us)

  expect board.pass_time(each(-1us, -1h)) fails :elapsed_negative
  expect board.prompts() == [:no_relief, :nothing]
  board.pass_time(1us)
  expect board.prompts() == [:no_relief, :go_on_air]
}

test "partners are prompted after a turn, until they swap" {
  var board = meeting(no_allowance, [anne, ida], off_air: [benoit])
  speak(edit board, :english)
  board.pass_time(29m)
  expect board.prompts() == [:nothing, :nothing, :nothing]

  board.pass_time(1m)
  swap: List<Prompt> = [:hand_over_to(benoit.mic), :no_relief, :take_over_from(anne.mic)]
  expect board.prompts() == swap
  board.report(:interpreter_on(benoit.mic))
  expect board.prompts() == swap and feed_on(board, :french) == :direct(anne.mic)

  board.report(:interpreter_off(anne.mic))
  expect board.prompts() == [:nothing, :no_relief, :nothing]
  expect board.plan().channels == [:floor(speaker), :direct(benoit.mic), :direct(ida.mic)]
}

test "a silence isn't work" {
  var board = meeting(no_allowance, [anne])
  speak(edit board, :english)
  board.pass_time(29m)
  board.report(:speaker_off(speaker))
  board.pass_time(5m)
  expect board.prompts() == [:nothing]
}

test "an undeclared microphone doesn't end a pause, or the call for an interpreter" {
  var board = meeting(no_allowance, [anne], off_air: [ida])
  speak(edit board, :indigenous)
  for event in [Event.speaker_off(speaker), :speaker_on(stray), :speaker_off(stray)] {
    board.report(event)
  }

  expect board.plan().should_pause
  expect board.prompts() == [:nothing, :go_on_air]
}

test "a tired interpreter isn't cut off by a speaker who declares their language late" {
  var board = meeting(no_allowance, [anne, benoit])
  speak(edit board, :english)
  board.pass_time(30m)
  board.report(:speaker_on(stray))
  board.report(declared(stray, :english))
  expect feed_on(board, :french) == :direct(anne.mic)
  expect board.prompts() == [:hand_over_to(benoit.mic), :take_over_from(anne.mic)]
}

test "dropping out and joining again isn't a rest" {
  var board = meeting(no_allowance, [anne])
  speak(edit board, :english)
  board.pass_time(30m)
  for event in [Event.left(anne.mic), :joined(anne), :interpreter_on(anne.mic)] {
    board.report(event)
  }

  expect board.prompts() == [:no_relief]
}

test "a partner who's still tired isn't asked to take over" {
  var board = meeting(Settings { ..no_allowance, rest: 40m }, [anne, benoit])
  speak(edit board, :english)
  board.pass_time(30m)
  board.report(:interpreter_off(anne.mic))
  board.pass_time(30m)
  expect board.prompts() == [:nothing, :no_relief]
  board.pass_time(10m)
  expect board.prompts() == [:take_over_from(benoit.mic), :hand_over_to(anne.mic)]
}

test "a channel that's handed over goes to the fresh partner, not to a tired one who's on air" {
  settings = Settings { has_indigenous_channel: false, turn: 30m, rest: 40m }
  var board = meeting(settings, [anne], off_air: [benoit, claire])
  speak(edit board, :english)
  board.pass_time(30m)
  board.report(:interpreter_on(benoit.mic))
  board.report(:interpreter_off(anne.mic))
  board.report(:interpreter_on(anne.mic))
  board.pass_time(30m)
  expect board.prompts() == [:nothing, :hand_over_to(claire.mic), :take_over_from(benoit.mic)]

  board.report(:interpreter_on(claire.mic))
  board.report(:interpreter_off(benoit.mic))
  expect feed_on(board, :french) == :direct(claire.mic)

  // Being tired doesn't stop Anne from covering, when there's nobody else.
  board.report(:interpreter_off(claire.mic))
  expect feed_on(board, :french) == :direct(anne.mic)
}

test "a tired interpreter isn't cut off when the language changes" {
  var board = meeting(no_allowance, [anne, benoit])
  speak(edit board, :english)
  board.pass_time(30m)
  speak(edit board, :french)
  expect feed_on(board, :english) == :direct(anne.mic)
  expect board.prompts() == [:hand_over_to(benoit.mic), :take_over_from(anne.mic)]
}

test "the one partner who suits both goes to the booth that has no other" {
  var board = meeting(no_allowance, [anne, ida], off_air: [tina, benoit])
  speak(edit board, :english)
  board.pass_time(30m)
  expect board.prompts() == [
    :hand_over_to(benoit.mic),
    :hand_over_to(tina.mic),
    :take_over_from(ida.mic),
    :take_over_from(anne.mic),
  ]
}

test "when two need the same partner, the one who has worked longer gets them" {
  (earlier, later) = each((anne, ida), (ida, anne))
  var board = meeting(no_allowance, [earlier], off_air: [later, tina])
  speak(edit board, :english)
  board.pass_time(1m)
  board.report(:interpreter_on(later.mic))
  board.pass_time(30m)
  expect board.prompts() == [:hand_over_to(tina.mic), :no_relief, :take_over_from(earlier.mic)]
}

test "the partner who has worked least is asked, whoever joined first" {
  var board = meeting(Settings { ..no_allowance, rest: 1h }, [benoit, claire, anne])
  speak(edit board, :english)
  board.pass_time(10m)
  board.report(:interpreter_off(benoit.mic))
  board.pass_time(5m)
  board.report(:interpreter_off(claire.mic))
  board.pass_time(30m)
  expect board.prompts() == [:nothing, :take_over_from(anne.mic), :hand_over_to(claire.mic)]
}

test "a partner who works both ways is preferred, unless another is on air already" {
  into_french = one_way(40, :english, :french)
  var board = meeting(no_allowance, [anne], off_air: [into_french, benoit])
  speak(edit board, :english)
  board.pass_time(30m)
  expect seat_of(board, anne).prompt == :hand_over_to(benoit.mic)
  board.report(:interpreter_on(into_french.mic))
  expect seat_of(board, anne).prompt == :hand_over_to(into_french.mic)
}

test "one interpreter is called on air for each channel that needs one" {
  var board = meeting(no_allowance, [], off_air: [anne, benoit, ida, joanasie])
  speak(edit board, :indigenous)
  expect board.prompts() == [:go_on_air, :nothing, :go_on_air, :nothing]
  board.report(:interpreter_on(ida.mic))
  expect board.prompts() == [:go_on_air, :nothing, :nothing, :nothing]
  board.report(:interpreter_on(benoit.mic))
  expect board.prompts().all(prompt => prompt == :nothing)
}

test "nobody is called on air for a job that someone on air is waiting to do" {
  var board = meeting(no_allowance, [anne], off_air: [benoit, ida])
  speak(edit board, :indigenous)
  expect board.prompts() == [:nothing, :nothing, :go_on_air]
}

test "someone off air is called on air to replace a relay, and only then" {
  var board = meeting(no_allowance, [anne, ida], off_air: [tina])
  speak(edit board, :english)
  expect seat_of(board, tina).prompt == :nothing
  speak(edit board, :indigenous)
  expect seat_of(board, tina).prompt == :go_on_air and not board.plan().should_pause
}

test "a tired interpreter isn't called back until they've rested" {
  var board = meeting(no_allowance, [anne, ida])
  speak(edit board, :english)
  board.pass_time(30m)
  board.report(:interpreter_off(ida.mic))
  expect seat_of(board, ida).prompt == :nothing and board.plan().should_pause
  board.pass_time(10m)
  expect seat_of(board, ida).prompt == :go_on_air
}

test "relieving a tired interpreter comes before ending a relay, all through the handover" {
  var board = meeting(no_allowance, [anne, tina], off_air: [ulaayu, benoit])
  speak(edit board, :indigenous)
  board.pass_time(30m)
  board.report(:interpreter_on(benoit.mic))
  board.report(:interpreter_off(anne.mic))
  expect board.prompts()
    == [:nothing, :hand_over_to(ulaayu.mic), :take_over_from(tina.mic), :nothing]

  // For now both can work directly, so Ulaayu gets French, and Tina's channel will go to Benoit.
  board.report(:interpreter_on(ulaayu.mic))
  expect feed_on(board, :french) == :direct(ulaayu.mic)
  expect board.prompts()
    == [:nothing, :hand_over_to(benoit.mic), :nothing, :take_over_from(tina.mic)]

  board.report(:interpreter_off(tina.mic))
  expect board.plan().channels == [:relay(benoit.mic), :direct(ulaayu.mic), :floor(speaker)]
}

test "if a partner who switches on unasked is needed elsewhere, someone is asked to free them" {
  var board = meeting(no_allowance, [anne], off_air: [ida, tina])
  speak(edit board, :english)
  board.pass_time(30m)
  expect board.prompts() == [:relief_coming, :go_on_air, :nothing]

  board.report(:interpreter_on(tina.mic))
  expect feed_on(board, :indigenous) == :direct(tina.mic)
  expect board.prompts() == [:hand_over_to(ida.mic), :take_over_from(anne.mic), :nothing]

  board.report(:interpreter_on(ida.mic))
  expect board.prompts() == [:hand_over_to(tina.mic), :nothing, :take_over_from(anne.mic)]

  board.report(:interpreter_off(anne.mic))
  expect board.plan().channels == [:floor(speaker), :direct(tina.mic), :direct(ida.mic)]
}

test "a relay can relieve one tired interpreter, though it has to work from another" {
  into_french = one_way(40, :indigenous, :french)
  var board = meeting(no_allowance, [anne, ida, into_french])
  speak(edit board, :english)
  board.pass_time(30m)
  expect board.prompts() == [:hand_over_to(into_french.mic), :no_relief, :take_over_from(anne.mic)]
}

test "a tired interpreter can be relieved by turning a relay round" {
  into_french = one_way(40, :english, :french)
  into_english = one_way(41, :french, :english)
  var board = meeting(no_allowance, [tina, into_french], off_air: [into_english])
  speak(edit board, :indigenous)
  board.pass_time(30m)
  swap: List<Prompt> = [
    :no_relief,
    :hand_over_to(into_english.mic),
    :take_over_from(into_french.mic),
  ]
  expect board.prompts() == swap
  board.report(:interpreter_on(into_english.mic))
  expect board.prompts() == swap

  board.report(:interpreter_off(into_french.mic))
  expect board.plan().channels == [:relay(into_english.mic), :direct(tina.mic), :floor(speaker)]
}

test "two who are equally tired don't trade their partner when something else happens" {
  var board = meeting(no_allowance, [ida], off_air: [anne, tina])
  speak(edit board, :english)
  board.report(:interpreter_on(anne.mic))
  board.pass_time(30m)
  swap: List<Prompt> = [:no_relief, :hand_over_to(tina.mic), :take_over_from(anne.mic)]
  expect board.prompts() == swap
  board.report(:interpreter_on(tina.mic))
  expect board.prompts() == swap
}

test "one booth's swap never counts on an interpreter who is leaving the other" {
  var board = meeting(no_allowance, [anne, tina], off_air: [ida, joanasie])
  speak(edit board, :english)
  board.pass_time(30m)
  expect board.prompts()
    == [:no_relief, :hand_over_to(ida.mic), :take_over_from(tina.mic), :nothing]
}

test "one booth's swap may count on the partner who is coming to the other" {
  into_french = one_way(40, :indigenous, :french)
  var board = meeting(no_allowance, [anne, tina], off_air: [ida, into_french])
  speak(edit board, :english)
  board.pass_time(30m)
  expect seat_of(board, tina).prompt == :hand_over_to(ida.mic)
  expect seat_of(board, anne).prompt == :hand_over_to(into_french.mic)
}

test "nobody is told to hand over to a relay if someone tired would get the channel directly" {
  into_french = one_way(40, :indigenous, :french)
  var board =
    meeting(Settings { ..no_allowance, rest: 40m }, [benoit, anne, into_french], off_air: [ida])
  speak(edit board, :english)
  board.pass_time(30m)
  board.report(:interpreter_off(benoit.mic))
  board.report(:interpreter_on(benoit.mic))
  board.pass_time(15m)
  board.report(:interpreter_on(ida.mic))
  board.pass_time(15m)
  expect seat_of(board, anne).prompt == :no_relief

  board.report(:interpreter_off(benoit.mic))
  expect seat_of(board, anne).prompt == :hand_over_to(into_french.mic)
}

test "someone tired who's on air doesn't hold up a relief that others can give directly" {
  var board = meeting(Settings { ..no_allowance, rest: 40m }, [benoit], off_air: [anne, tina, ida])
  speak(edit board, :english)
  board.pass_time(30m)
  board.report(:interpreter_on(anne.mic))
  board.report(:interpreter_off(benoit.mic))
  board.report(:interpreter_on(benoit.mic))
  board.pass_time(15m)
  board.report(:interpreter_on(tina.mic))
  board.report(:interpreter_on(ida.mic))
  board.pass_time(15m)
  expect seat_of(board, anne).prompt == :hand_over_to(tina.mic)

  board.report(:interpreter_off(anne.mic))
  expect board.plan().channels == [:floor(speaker), :direct(tina.mic), :direct(ida.mic)]
}

test "a swap is judged by where everyone will be once the partner has switched on" {
  into_french = one_way(40, :indigenous, :french)
  var board =
    meeting(Settings { ..no_allowance, rest: 1h }, [benoit, tina], off_air: [anne, into_french])
  speak(edit board, :indigenous)
  board.pass_time(30m)
  board.report(:interpreter_off(tina.mic))
  board.report(:interpreter_on(anne.mic))
  board.report(:interpreter_on(tina.mic))
  board.pass_time(30m)

  // Tina has worked longer. But the partner would end Anne's relay, and then Tina's channel would
  // go to Benoit, who's still tired.
  expect board.prompts()
    == [:nothing, :no_relief, :hand_over_to(into_french.mic), :take_over_from(anne.mic)]
}

test "serving a language comes before relieving a tired interpreter" {
  var board = meeting(no_allowance, [anne], off_air: [tina])
  speak(edit board, :english)
  board.pass_time(30m)
  expect board.prompts() == [:no_relief, :go_on_air]
}

// Returns a meeting in which Ida has worked a turn alone, and French is unserved.
fn meeting_in_which_ida_is_tired(off_air: [Interpreter]) -> Switchboard {
  var board = meeting(no_allowance, [ida], off_air)
  speak(edit board, :english)
  board.pass_time(30m)
  board
}

test "a partner who would be given another channel isn't named until that one is served" {
  var board = meeting_in_which_ida_is_tired([anne, tina])
  expect board.prompts() == [:relief_coming, :go_on_air, :nothing]

  board.report(:interpreter_on(anne.mic))
  expect feed_on(board, :french) == :direct(anne.mic)
  expect board.prompts() == [:hand_over_to(tina.mic), :nothing, :take_over_from(ida.mic)]

  board.report(:interpreter_on(tina.mic))
  board.report(:interpreter_off(ida.mic))
  expect board.plan().channels == [:floor(speaker), :direct(anne.mic), :direct(tina.mic)]
}

test "when one partner is passed over, the next is named" {
  board = meeting_in_which_ida_is_tired([anne, tina, joanasie])
  expect board.prompts()
    == [:hand_over_to(joanasie.mic), :go_on_air, :nothing, :take_over_from(ida.mic)]
}

test "a partner who's passed over can still be called on air" {
  var board = meeting_in_which_ida_is_tired([tina])
  expect board.prompts() == [:no_relief, :go_on_air]
  board.report(:interpreter_on(tina.mic))
  expect board.prompts() == [:no_relief, :nothing]
}

test "a partner isn't named if their switching on would move the tired interpreter across" {
  var board = meeting(no_allowance, [tina], off_air: [anne, benoit])
  speak(edit board, :english)
  board.pass_time(30m)
  expect board.prompts() == [:no_relief, :go_on_air, :nothing]
}

test "relief is coming when it takes two, and the first has been called on air" {
  paul = Interpreter {
    mic: 40,
    understands: set_of([:french, :indigenous]),
    speaks: set_of([:french]),
  }

  var board = meeting(three_channels, [ida], off_air: [paul, anne, mary])
  speak(edit board, :english)
  board.pass_time(10m)
  board.report(:interpreter_on(paul.mic))
  expect feed_on(board, :french) == :relay(paul.mic)
  board.pass_time(20m)
  expect board.prompts() == [:relief_coming, :nothing, :go_on_air, :nothing]

  board.report(:interpreter_on(anne.mic))
  expect feed_on(board, :french) == :finishing(paul.mic)
    and seat_of(board, paul).finishing?.time_left == 4s
  expect seat_of(board, ida).prompt == :hand_over_to(mary.mic)
  board.pass_time(4s)
  expect feed_on(board, :french) == :direct(anne.mic)

  board.report(:interpreter_on(mary.mic))
  board.report(:interpreter_off(ida.mic))
  expect feed_on(board, :indigenous) == :relay(mary.mic)
}

test "of partners who are on air, the one who has been on longest is asked" {
  marc = one_way(40, :english, :french)
  var board = meeting(two_channels, [anne, marc, benoit], floor: english)
  board.pass_time(30m)
  expect board.prompts() == [:hand_over_to(marc.mic), :take_over_from(anne.mic), :nothing]
  board.report(:interpreter_off(anne.mic))
  expect feed_on(board, :french) == :direct(marc.mic)
}

test "time under an undeclared microphone counts as a rest" {
  var board = meeting(two_channels, [anne], off_air: [benoit], floor: english)
  board.pass_time(30m)
  expect seat_of(board, anne).prompt == :hand_over_to(benoit.mic)

  board.report(:speaker_on(stray))
  board.pass_time(10m)
  board.report(:speaker_off(stray))
  expect feed_on(board, :french) == :direct(anne.mic)
  expect board.prompts() == [:nothing, :nothing]
}

test "someone new at a tired interpreter's seat isn't called until the seat has had a rest" {
  var board = meeting(two_channels, [anne], floor: english)
  board.pass_time(30m)
  board.report(:left(anne.mic))
  board.report(:joined(one_way(anne.mic, :english, :french)))
  expect feed_on(board, :french) == :unserved(:no_interpreter) and board.plan().should_pause
  expect board.prompts() == [:nothing]

  board.pass_time(9m + 59s)
  expect board.prompts() == [:nothing]
  board.pass_time(1s)
  expect board.prompts() == [:go_on_air]
}

test "relief stops coming when the interpreter who was called on air leaves" {
  var board = meeting(three_channels, [ida], off_air: [anne, tina], floor: english)
  board.pass_time(30m)
  expect board.prompts() == [:relief_coming, :go_on_air, :nothing]
  board.report(:left(anne.mic))
  expect board.prompts() == [:no_relief, :go_on_air]
}
