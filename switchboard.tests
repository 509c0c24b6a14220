import ./cast { anne, benoit, claire, ida, joanasie, mary, one_way, set_of, tina, ulaayu }
import ./language { Interpreter, Language }
import ./plan { Seat, Feed }
import ./prompts { Prompt }
import ./room { Declaration }
import ./routing { Job }

const speaker: Mic = 1
const usual = Settings { has_indigenous_channel: true, turn: 30m, rest: 10m }

// Returns a meeting in three languages, in which nobody has spoken yet.
fn meeting(
  on_air: [Interpreter],
  resting: [Interpreter] = [],
  settings: Settings = usual,
) -> Switchboard {
  var board = Switchboard(settings)
  for interpreter in on_air + resting { board.report(:joined(interpreter)) }
  for interpreter in on_air { board.report(:interpreter_on(interpreter.mic)) }
  board
}

fn Switchboard.speak(edit self, language: Language) {
  @report(:declared(Declaration { mic: speaker, language }))
  @report(:speaker_on(speaker))
}

fn Switchboard.feed(self, language: Language) -> Feed { @plan().channels[Int(language)] }

fn Switchboard.seat(self, who: Interpreter) -> Seat {
  @plan().seats.first_where(seat => seat.mic == who.mic) else panic("they've joined")
}

fn Switchboard.prompts(self) -> List<Prompt> { @plan().seats.map(seat => seat.prompt) }

test "before anyone speaks, the channels are unserved and there's nothing to pause" {
  plan = Switchboard(Settings { ..usual, has_indigenous_channel: false }).plan()
  expect plan.channels == [:unserved(:no_speaker), :unserved(:no_speaker), :unserved(:not_offered)]
  expect not plan.should_pause
}

test "the channels follow a speaker through three languages" {
  var board = meeting([anne, ida])
  board.speak(:english)
  expect board.plan().channels == [:floor(speaker), :direct(anne.mic), :direct(ida.mic)]
  board.speak(:french)
  expect board.plan().channels == [:direct(anne.mic), :floor(speaker), :relay(ida.mic)]
  board.speak(:indigenous)
  expect board.plan().channels == [:direct(ida.mic), :relay(anne.mic), :floor(speaker)]
  expect not board.plan().should_pause
}

test "a relay interpreter and their partner hear the direct interpreter" {
  var board = meeting([anne, ida], resting: [benoit, joanasie])
  board.speak(:indigenous)
  expect board.plan().seats.map(seat => (seat.hears, seat.job)) == [
    (some(ida.mic), some(Job { from: :english, into: :french })),
    (some(speaker), some(Job { from: :indigenous, into: :english })),
    (some(ida.mic), none),
    (some(speaker), none),
  ]
}

test "a spare interpreter who understands the speaker hears the speaker, on air or off" {
  var board = meeting([anne, ida, benoit, tina], resting: [ulaayu])
  board.speak(:english)
  expect board.plan().seats.count(seat => seat.job is none) == 3
  expect board.plan().seats.all(seat => seat.hears == speaker)
}

test "a spare interpreter who understands two direct channels goes on hearing the first" {
  into_french = one_way(40, :indigenous, :french)
  var board = meeting([into_french], resting: [ida, benoit])
  board.speak(:indigenous)
  expect board.seat(benoit).hears == into_french.mic

  for _ in 0..2 {
    board.report(:interpreter_on(ida.mic))
    expect board.seat(benoit).hears == ida.mic
  }
}

test "a relay ends when a direct interpreter goes on air, and not when they only sit down" {
  var board = meeting([anne, ida], resting: [tina])
  board.speak(:indigenous)
  expect board.feed(:french) == :relay(anne.mic)
  board.report(:interpreter_on(tina.mic))
  expect board.feed(:french) == :direct(tina.mic)
}

test "a handover happens when the outgoing interpreter switches off, and the relay follows it" {
  var board = meeting([anne, ida], resting: [joanasie])
  board.speak(:indigenous)
  board.report(:interpreter_on(joanasie.mic))
  expect board.feed(:english) == :direct(ida.mic)
  board.report(:interpreter_off(ida.mic))
  expect board.feed(:english) == :direct(joanasie.mic)
  expect board.seat(anne).hears == joanasie.mic
}

test "interpreters can finish their sentence after the speaker switches off" {
  var board = meeting([anne, ida])
  board.speak(:indigenous)
  board.report(:speaker_off(speaker))
  expect board.plan().channels == [:direct(ida.mic), :relay(anne.mic), :unserved(:no_speaker)]
  expect board.seat(ida).hears is none and board.seat(anne).hears == ida.mic
  expect not board.plan().should_pause
}

test "the chair is asked to pause until coverage is back, even once the speaker stops" {
  var board = meeting([anne, ida], resting: [joanasie])
  board.speak(:indigenous)
  board.report(:left(ida.mic))
  expect board.plan().channels
    == [:unserved(:no_interpreter), :unserved(:no_interpreter), :floor(speaker)]
  expect board.plan().should_pause
  board.report(:speaker_off(speaker))
  expect board.plan().should_pause
  board.report(:interpreter_on(joanasie.mic))
  expect not board.plan().should_pause
}

test "a speaker who hasn't declared a language is heard only in the booths" {
  var board = meeting([anne, ida])
  board.speak(:english)
  board.report(:speaker_on(2))
  expect board.plan().channels.all(feed => feed == :unserved(:undeclared))
  expect board.plan().should_pause and board.seat(anne).hears == 2
}

test "a tired interpreter isn't cut off by a speaker who declares their language late" {
  var board = meeting([anne, benoit])
  board.speak(:english)
  board.pass_time(30m)
  board.report(:speaker_on(2))
  board.report(:declared(Declaration { mic: 2, language: :english }))
  expect board.feed(:french) == :direct(anne.mic)
  expect board.prompts() == [:hand_over_to(benoit.mic), :take_over_from(anne.mic)]
}

test "interpreters don't trade channels when an undeclared microphone is pressed by mistake" {
  var board = meeting([anne, tina, ulaayu])
  board.speak(:english)
  board.report(:interpreter_off(anne.mic))
  board.report(:speaker_on(2))
  board.report(:speaker_off(2))
  expect board.plan().channels == [:floor(speaker), :direct(ulaayu.mic), :direct(tina.mic)]
}

test "an undeclared microphone doesn't end a pause, or the call for an interpreter" {
  var board = meeting([anne], resting: [ida])
  board.speak(:indigenous)
  for event in [Event.speaker_off(speaker), :speaker_on(2), :speaker_off(2)] { board.report(event) }
  expect board.plan().should_pause
  expect board.prompts() == [:nothing, :go_on_air]
}

test "lengths of time are checked" {
  expect Switchboard(Settings { ..usual, turn: each(0s, -1m) }) fails :turn_not_positive
  expect Switchboard(Settings { ..usual, rest: each(0s, -1m) }) fails :rest_not_positive
  var board = meeting([])
  expect board.pass_time(-1us) fails :elapsed_negative
}

test "an allowance is from zero to 60 seconds" {
  _ = Switchboard(Settings { ..usual, allowance: each(0, 60_000_000) })
  allowance = each(-1, 60_000_001, Int.min_value(), Int.max_value())
  expect Switchboard(Settings { ..usual, allowance }) fails :allowance_out_of_range
}

test "a refused, negative time is neither work nor rest" {
  var board = meeting([anne, ida])
  board.speak(:english)
  board.pass_time(30m)
  board.report(:interpreter_off(ida.mic))
  board.pass_time(10m - 1us)

  expect board.pass_time(each(-1us, -1h)) fails :elapsed_negative
  expect board.prompts() == [:no_relief, :nothing]
  board.pass_time(1us)
  expect board.prompts() == [:no_relief, :go_on_air]
}

test "partners are prompted after a turn, until they swap" {
  var board = meeting([anne, ida], resting: [benoit])
  board.speak(:english)
  board.pass_time(29m)
  expect board.prompts() == [:nothing, :nothing, :nothing]

  board.pass_time(1m)
  swap: List<Prompt> = [:hand_over_to(benoit.mic), :no_relief, :take_over_from(anne.mic)]
  expect board.prompts() == swap
  board.report(:interpreter_on(benoit.mic))
  expect board.prompts() == swap and board.feed(:french) == :direct(anne.mic)

  board.report(:interpreter_off(anne.mic))
  expect board.prompts() == [:nothing, :no_relief, :nothing]
  expect board.plan().channels == [:floor(speaker), :direct(benoit.mic), :direct(ida.mic)]
}

test "a silence isn't work" {
  var board = meeting([anne])
  board.speak(:english)
  board.pass_time(29m)
  board.report(:speaker_off(speaker))
  board.pass_time(5m)
  expect board.prompts() == [:nothing]
}

test "dropping out and joining again isn't a rest" {
  var board = meeting([anne])
  board.speak(:english)
  board.pass_time(30m)
  for event in [Event.left(anne.mic), :joined(anne), :interpreter_on(anne.mic)] {
    board.report(event)
  }

  expect board.prompts() == [:no_relief]
}

test "a partner who's still tired isn't asked to take over" {
  var board = meeting([anne, benoit], settings: Settings { ..usual, rest: 40m })
  board.speak(:english)
  board.pass_time(30m)
  board.report(:interpreter_off(anne.mic))
  board.pass_time(30m)
  expect board.prompts() == [:nothing, :no_relief]
  board.pass_time(10m)
  expect board.prompts() == [:take_over_from(benoit.mic), :hand_over_to(anne.mic)]
}

test "a channel that's handed over goes to the fresh partner, not to a tired one who's on air" {
  settings = Settings { has_indigenous_channel: false, turn: 30m, rest: 40m }
  var board = meeting([anne], resting: [benoit, claire], settings: settings)
  board.speak(:english)
  board.pass_time(30m)
  board.report(:interpreter_on(benoit.mic))
  board.report(:interpreter_off(anne.mic))
  board.report(:interpreter_on(anne.mic))
  board.pass_time(30m)
  expect board.prompts() == [:nothing, :hand_over_to(claire.mic), :take_over_from(benoit.mic)]

  board.report(:interpreter_on(claire.mic))
  board.report(:interpreter_off(benoit.mic))
  expect board.feed(:french) == :direct(claire.mic)

  // Being tired doesn't stop Anne from covering, when there's nobody else.
  board.report(:interpreter_off(claire.mic))
  expect board.feed(:french) == :direct(anne.mic)
}

test "a tired interpreter isn't cut off when the language changes" {
  var board = meeting([anne, benoit])
  board.speak(:english)
  board.pass_time(30m)
  board.speak(:french)
  expect board.feed(:english) == :direct(anne.mic)
  expect board.prompts() == [:hand_over_to(benoit.mic), :take_over_from(anne.mic)]
}

test "when the language changes, whoever was working gets the new channel, and not a partner" {
  var board = meeting([anne, benoit], [claire], Settings { ..usual, has_indigenous_channel: false })
  board.speak(:english)
  board.pass_time(30m)
  board.report(:interpreter_off(anne.mic))
  board.report(:interpreter_on(anne.mic))
  board.report(:interpreter_on(claire.mic))
  board.report(:interpreter_off(benoit.mic))
  board.pass_time(10m)
  expect board.feed(:french) == :direct(claire.mic)

  // Anne has rested with her microphone on, and has been on air longer.
  board.speak(:french)
  expect board.feed(:english) == :direct(claire.mic)
}

test "the one partner who suits both goes to the booth that has no other" {
  var board = meeting([anne, ida], resting: [tina, benoit])
  board.speak(:english)
  board.pass_time(30m)
  expect board.prompts() == [
    :hand_over_to(benoit.mic),
    :hand_over_to(tina.mic),
    :take_over_from(ida.mic),
    :take_over_from(anne.mic),
  ]
}

test "when two need the same partner, the one who has worked longer gets them" {
  (earlier, later) = each((anne, ida), (ida, anne))
  var board = meeting([earlier], resting: [later, tina])
  board.speak(:english)
  board.pass_time(1m)
  board.report(:interpreter_on(later.mic))
  board.pass_time(30m)
  expect board.prompts() == [:hand_over_to(tina.mic), :no_relief, :take_over_from(earlier.mic)]
}

test "the partner who has worked least is asked, whoever joined first" {
  var board = meeting([benoit, claire, anne], settings: Settings { ..usual, rest: 1h })
  board.speak(:english)
  board.pass_time(10m)
  board.report(:interpreter_off(benoit.mic))
  board.pass_time(5m)
  board.report(:interpreter_off(claire.mic))
  board.pass_time(30m)
  expect board.prompts() == [:nothing, :take_over_from(anne.mic), :hand_over_to(claire.mic)]
}

test "a partner who works both ways is preferred, unless another is on air already" {
  into_french = one_way(40, :english, :french)
  var board = meeting([anne], resting: [into_french, benoit])
  board.speak(:english)
  board.pass_time(30m)
  expect board.seat(anne).prompt == :hand_over_to(benoit.mic)
  board.report(:interpreter_on(into_french.mic))
  expect board.seat(anne).prompt == :hand_over_to(into_french.mic)
}

test "one resting interpreter is called on air for each channel that needs one" {
  var board = meeting([], resting: [anne, benoit, ida, joanasie])
  board.speak(:indigenous)
  expect board.prompts() == [:go_on_air, :nothing, :go_on_air, :nothing]
  board.report(:interpreter_on(ida.mic))
  expect board.prompts() == [:go_on_air, :nothing, :nothing, :nothing]
  board.report(:interpreter_on(benoit.mic))
  expect board.prompts().all(prompt => prompt == :nothing)
}

test "nobody is called on air for a job that someone on air is waiting to do" {
  var board = meeting([anne], resting: [benoit, ida])
  board.speak(:indigenous)
  expect board.prompts() == [:nothing, :nothing, :go_on_air]
}

test "a resting interpreter is called on air to replace a relay, and only then" {
  var board = meeting([anne, ida], resting: [tina])
  board.speak(:english)
  expect board.seat(tina).prompt == :nothing
  board.speak(:indigenous)
  expect board.seat(tina).prompt == :go_on_air and not board.plan().should_pause
}

test "a tired interpreter isn't called back until they've rested" {
  var board = meeting([anne, ida])
  board.speak(:english)
  board.pass_time(30m)
  board.report(:interpreter_off(ida.mic))
  expect board.seat(ida).prompt == :nothing and board.plan().should_pause
  board.pass_time(10m)
  expect board.seat(ida).prompt == :go_on_air
}

test "relieving a tired interpreter comes before ending a relay, all through the handover" {
  var board = meeting([anne, tina], resting: [ulaayu, benoit])
  board.speak(:indigenous)
  board.pass_time(30m)
  board.report(:interpreter_on(benoit.mic))
  board.report(:interpreter_off(anne.mic))
  expect board.prompts()
    == [:nothing, :hand_over_to(ulaayu.mic), :take_over_from(tina.mic), :nothing]

  // For now both can work directly, so Ulaayu gets French, and Tina's channel will go to Benoit.
  board.report(:interpreter_on(ulaayu.mic))
  expect board.feed(:french) == :direct(ulaayu.mic)
  expect board.prompts()
    == [:nothing, :hand_over_to(benoit.mic), :nothing, :take_over_from(tina.mic)]

  board.report(:interpreter_off(tina.mic))
  expect board.plan().channels == [:relay(benoit.mic), :direct(ulaayu.mic), :floor(speaker)]
}

test "if a partner who switches on unasked is needed elsewhere, someone is asked to free them" {
  var board = meeting([anne], resting: [ida, tina])
  board.speak(:english)
  board.pass_time(30m)
  expect board.prompts() == [:relief_coming, :go_on_air, :nothing]

  board.report(:interpreter_on(tina.mic))
  expect board.feed(:indigenous) == :direct(tina.mic)
  expect board.prompts() == [:hand_over_to(ida.mic), :take_over_from(anne.mic), :nothing]

  board.report(:interpreter_on(ida.mic))
  expect board.prompts() == [:hand_over_to(tina.mic), :nothing, :take_over_from(anne.mic)]

  board.report(:interpreter_off(anne.mic))
  expect board.plan().channels == [:floor(speaker), :direct(tina.mic), :direct(ida.mic)]
}

test "a relay can relieve one tired interpreter, though it has to work from another" {
  into_french = one_way(40, :indigenous, :french)
  var board = meeting([anne, ida, into_french])
  board.speak(:english)
  board.pass_time(30m)
  expect board.prompts() == [:hand_over_to(into_french.mic), :no_relief, :take_over_from(anne.mic)]
}

test "a tired interpreter can be relieved by turning a relay round" {
  into_french = one_way(40, :english, :french)
  into_english = one_way(41, :french, :english)
  var board = meeting([tina, into_french], resting: [into_english])
  board.speak(:indigenous)
  board.pass_time(30m)
  swap: List<Prompt> = [
    :no_relief,
    :hand_over_to(into_english.mic),
    :take_over_from(into_french.mic),
  ]
  expect board.prompts() == swap
  board.report(:interpreter_on(into_english.mic))
  expect board.prompts() == swap

  board.report(:interpreter_off(into_french.mic))
  expect board.plan().channels == [:relay(into_english.mic), :direct(tina.mic), :floor(speaker)]
}

test "two who are equally tired don't trade their partner when something else happens" {
  var board = meeting([ida], resting: [anne, tina])
  board.speak(:english)
  board.report(:interpreter_on(anne.mic))
  board.pass_time(30m)
  swap: List<Prompt> = [:no_relief, :hand_over_to(tina.mic), :take_over_from(anne.mic)]
  expect board.prompts() == swap
  board.report(:interpreter_on(tina.mic))
  expect board.prompts() == swap
}

test "one booth's swap never counts on an interpreter who is leaving the other" {
  var board = meeting([anne, tina], resting: [ida, joanasie])
  board.speak(:english)
  board.pass_time(30m)
  expect board.prompts()
    == [:no_relief, :hand_over_to(ida.mic), :take_over_from(tina.mic), :nothing]
}

test "one booth's swap may count on the partner who is coming to the other" {
  into_french = one_way(40, :indigenous, :french)
  var board = meeting([anne, tina], resting: [ida, into_french])
  board.speak(:english)
  board.pass_time(30m)
  expect board.seat(tina).prompt == :hand_over_to(ida.mic)
  expect board.seat(anne).prompt == :hand_over_to(into_french.mic)
}

test "nobody is told to hand over to a relay if someone tired would get the channel directly" {
  into_french = one_way(40, :indigenous, :french)
  var board = meeting([benoit, anne, into_french], [ida], Settings { ..usual, rest: 40m })
  board.speak(:english)
  board.pass_time(30m)
  board.report(:interpreter_off(benoit.mic))
  board.report(:interpreter_on(benoit.mic))
  board.pass_time(15m)
  board.report(:interpreter_on(ida.mic))
  board.pass_time(15m)
  expect board.seat(anne).prompt == :no_relief

  board.report(:interpreter_off(benoit.mic))
  expect board.seat(anne).prompt == :hand_over_to(into_french.mic)
}

test "someone tired who's on air doesn't hold up a relief that others can give directly" {
  var board = meeting([benoit], [anne, tina, ida], Settings { ..usual, rest: 40m })
  board.speak(:english)
  board.pass_time(30m)
  board.report(:interpreter_on(anne.mic))
  board.report(:interpreter_off(benoit.mic))
  board.report(:interpreter_on(benoit.mic))
  board.pass_time(15m)
  board.report(:interpreter_on(tina.mic))
  board.report(:interpreter_on(ida.mic))
  board.pass_time(15m)
  expect board.seat(anne).prompt == :hand_over_to(tina.mic)

  board.report(:interpreter_off(anne.mic))
  expect board.plan().channels == [:floor(speaker), :direct(tina.mic), :direct(ida.mic)]
}

test "a swap is judged by where everyone will be once the partner has switched on" {
  into_french = one_way(40, :indigenous, :french)
  var board = meeting([benoit, tina], [anne, into_french], Settings { ..usual, rest: 1h })
  board.speak(:indigenous)
  board.pass_time(30m)
  board.report(:interpreter_off(tina.mic))
  board.report(:interpreter_on(anne.mic))
  board.report(:interpreter_on(tina.mic))
  board.pass_time(30m)

  // Tina has worked longer. But the partner would end Anne's relay, and then Tina's channel would
  // go to Benoit, who's still tired.
  expect board.prompts()
    == [:nothing, :no_relief, :hand_over_to(into_french.mic), :take_over_from(anne.mic)]
}

test "serving a language comes before relieving a tired interpreter" {
  var board = meeting([anne], resting: [tina])
  board.speak(:english)
  board.pass_time(30m)
  expect board.prompts() == [:no_relief, :go_on_air]
}

// Returns a meeting in which Ida has worked a turn alone, and French is unserved.
fn meeting_in_which_ida_is_tired(resting: [Interpreter]) -> Switchboard {
  var board = meeting([ida], resting)
  board.speak(:english)
  board.pass_time(30m)
  board
}

test "a partner who would be given another channel isn't named until that one is served" {
  var board = meeting_in_which_ida_is_tired([anne, tina])
  expect board.prompts() == [:relief_coming, :go_on_air, :nothing]

  board.report(:interpreter_on(anne.mic))
  expect board.feed(:french) == :direct(anne.mic)
  expect board.prompts() == [:hand_over_to(tina.mic), :nothing, :take_over_from(ida.mic)]

  board.report(:interpreter_on(tina.mic))
  board.report(:interpreter_off(ida.mic))
  expect board.plan().channels == [:floor(speaker), :direct(anne.mic), :direct(tina.mic)]
}

test "when one partner is passed over, the next is named" {
  board = meeting_in_which_ida_is_tired([anne, tina, joanasie])
  expect board.prompts()
    == [:hand_over_to(joanasie.mic), :go_on_air, :nothing, :take_over_from(ida.mic)]
}

test "a partner who's passed over can still be called on air" {
  var board = meeting_in_which_ida_is_tired([tina])
  expect board.prompts() == [:no_relief, :go_on_air]
  board.report(:interpreter_on(tina.mic))
  expect board.prompts() == [:no_relief, :nothing]
}

test "a partner isn't named if their switching on would move the tired interpreter across" {
  var board = meeting([tina], resting: [anne, benoit])
  board.speak(:english)
  board.pass_time(30m)
  expect board.prompts() == [:no_relief, :go_on_air, :nothing]
}

test "relief is coming when it takes two, and the first has been called on air" {
  paul = Interpreter {
    mic: 40,
    understands: set_of([:french, :indigenous]),
    speaks: set_of([:french]),
  }

  var board = meeting([ida], [paul, anne, mary], Settings { ..usual, allowance: 4_000_000 })
  board.speak(:english)
  board.pass_time(10m)
  board.report(:interpreter_on(paul.mic))
  expect board.feed(:french) == :relay(paul.mic)
  board.pass_time(20m)
  expect board.prompts() == [:relief_coming, :nothing, :go_on_air, :nothing]

  board.report(:interpreter_on(anne.mic))
  expect board.feed(:french) == :finishing(paul.mic) and board.seat(paul).finishing?.time_left == 4s
  expect board.seat(ida).prompt == :hand_over_to(mary.mic)
  board.pass_time(4s)
  expect board.feed(:french) == :direct(anne.mic)

  board.report(:interpreter_on(mary.mic))
  board.report(:interpreter_off(ida.mic))
  expect board.feed(:indigenous) == :relay(mary.mic)
}

test "a relay is turned round, if that puts fewer tired people back to work" {
  luc = one_way(40, :english, :indigenous)
  rose = one_way(41, :indigenous, :english)
  var board = meeting([tina, luc, rose], settings: Settings { ..usual, allowance: 4_000_000 })
  board.speak(:french)
  board.pass_time(30m)
  expect board.plan().channels == [:direct(tina.mic), :floor(speaker), :relay(luc.mic)]

  board.report(:interpreter_off(tina.mic))
  board.pass_time(10s)
  board.report(:interpreter_on(tina.mic))
  expect board.plan().channels == [:relay(rose.mic), :floor(speaker), :direct(tina.mic)]
  expect board.seat(luc).job is none and board.seat(luc).prompt == :nothing
}
