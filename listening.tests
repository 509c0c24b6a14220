import ./cast { anne, benoit, ida, one_way }
import ./language { Interpreter }
import ./plan { Feed, Seat }
import ./room { Choice, Declaration, Event }
import ./switchboard { Settings, Switchboard }

// The floor's microphones. The last has declared no language.
const english: Mic = 1
const french: Mic = 2
const elder: Mic = 3
const stray: Mic = 4

// Returns a meeting in which `speaker` has the floor. It has an Indigenous channel if Ida is on
// air.
fn meeting(on_air: [Interpreter], resting: [Interpreter], speaker: Mic) -> Switchboard {
  var board = Switchboard(Settings {
    has_indigenous_channel: on_air.has(ida),
    turn: 30m,
    rest: 10m,
    allowance: 4_000_000,
  })

  for who in on_air + resting { board.report(:joined(who)) }
  for who in on_air { board.report(:interpreter_on(who.mic)) }
  for at, mic in [english, french, elder] {
    board.report(:declared(Declaration { mic, language: Language.all[at] }))
  }

  board.report(:speaker_on(speaker))
  board
}

fn chose(who: Interpreter, channel: Language) -> Event { :chose(Choice { mic: who.mic, channel }) }

fn Switchboard.feed(self, channel: Language) -> Feed { @plan().channels[Int(channel)] }

fn Switchboard.seat(self, who: Interpreter) -> Seat {
  @plan().seats.first_where(seat => seat.mic == who.mic) else panic("they've joined")
}

test "a seat shows its choice until it's changed or cleared" {
  var board = meeting([anne], [benoit], english)
  before = board.plan()
  expect board.seat(benoit).choice is none

  for channel in [Language.french, :french, :english] {
    board.report(chose(benoit, channel))
    expect board.seat(benoit).choice == channel and board.seat(anne).choice is none
  }

  for _ in 0..2 {
    board.report(:cleared_choice(benoit.mic))
    expect board.plan() == before
  }
}

test "a channel that the meeting doesn't have is refused, and the old choice stays" {
  var board = meeting([anne], [benoit], english)
  board.report(chose(benoit, :french))
  before = board.plan()
  expect board.report(chose(benoit, :indigenous)) fails :no_such_channel
  expect board.plan() == before and board.seat(benoit).hears == anne.mic
}

test "a choice goes when its interpreter leaves, and an empty seat can't choose or clear" {
  var board = meeting([anne], [benoit], english)
  board.report(chose(benoit, :french))
  board.report(:left(benoit.mic))
  for event in [chose(benoit, :french), chose(benoit, :indigenous), :cleared_choice(benoit.mic)] {
    expect board.report(event) fails :not_joined
  }

  board.report(:joined(benoit))
  expect board.seat(benoit).choice is none and board.seat(benoit).hears == english
}

test "a resting partner hears the channel that they choose, until they clear it" {
  var board = meeting([anne], [benoit], english)
  expect board.seat(benoit).hears == english
  board.report(chose(benoit, :french))
  expect board.seat(benoit).hears == anne.mic
  board.report(chose(benoit, :english))
  expect board.seat(benoit).hears == english
  board.report(chose(benoit, :french))
  board.report(:cleared_choice(benoit.mic))
  expect board.seat(benoit).hears == english
}

test "a choice follows its channel through a finishing, to the new speaker" {
  var board = meeting([anne], [benoit], english)
  board.report(chose(benoit, :french))
  board.report(:speaker_on(french))
  expect board.feed(:french) == :finishing(anne.mic) and board.seat(benoit).hears == anne.mic
  board.pass_time(4s)
  expect board.feed(:french) == :floor(french) and board.seat(benoit).hears == french
}

test "a channel that's waiting isn't played until its job starts" {
  var board = meeting([anne], [benoit], english)
  board.report(chose(benoit, :english))
  board.report(:speaker_on(french))
  expect board.feed(:english) == :unserved(:waiting)
  expect board.seat(benoit).hears == french and board.seat(benoit).choice == :english
  board.pass_time(4s)
  expect board.seat(benoit).hears == anne.mic
}

test "a choice can play a language that isn't understood, or a relay until it's unserved" {
  var board = meeting([anne, ida], [benoit], elder)
  expect board.plan().channels == [:direct(ida.mic), :relay(anne.mic), :floor(elder)]
  expect board.seat(benoit).hears == ida.mic
  board.report(chose(benoit, :indigenous))
  expect board.seat(benoit).hears == elder
  board.report(chose(benoit, :french))
  expect board.seat(benoit).hears == anne.mic

  board.report(:interpreter_off(anne.mic))
  expect board.feed(:french) == :unserved(:no_interpreter) and board.plan().should_pause
  expect board.seat(benoit).hears == ida.mic
}

test "a choice is kept through a job, and only played without one" {
  var board = meeting([anne, ida], [], english)
  board.report(chose(anne, :indigenous))
  at_work = board.plan()
  expect board.feed(:french) == :direct(anne.mic)
  expect board.seat(anne).hears == english and board.seat(anne).choice == :indigenous

  board.report(:interpreter_off(anne.mic))
  expect board.seat(anne).hears == ida.mic
  board.report(:interpreter_on(anne.mic))
  expect board.plan() == at_work
}

test "a choice isn't played while a job is waiting" {
  var board = meeting([anne, ida], [], english)
  board.report(chose(anne, :indigenous))
  board.report(:speaker_on(elder))
  board.report(:finished(anne.mic))
  expect board.plan().channels == [:unserved(:waiting), :unserved(:waiting), :finishing(ida.mic)]
  expect board.seat(anne).hears == elder
}

test "a choice follows its channel through a handover" {
  var board = meeting([anne, benoit], [ida], english)
  board.report(chose(ida, :french))
  expect board.seat(ida).hears == anne.mic
  board.report(:interpreter_off(anne.mic))
  expect board.feed(:french) == :direct(benoit.mic) and board.seat(ida).hears == benoit.mic
}

fn Switchboard.headsets(self) -> List<Mic?> { @plan().seats.map(seat => seat.hears) }

test "someone who's finishing with no job hears their choice, unless it's their own channel" {
  var board = meeting([anne, ida], [], english)
  board.report(chose(anne, :indigenous))
  board.report(:speaker_on(stray))
  expect board.seat(anne).job is none and board.seat(anne).hears == ida.mic

  board.report(chose(anne, :french))
  expect board.feed(:french) == :finishing(anne.mic)
  expect board.seat(anne).hears == stray and board.seat(anne).choice == :french
}

test "a finishing relay with no job hears their source, and then their choice" {
  relay = one_way(41, :english, :indigenous)
  into_french = one_way(42, :indigenous, :french)
  var board = meeting([relay, into_french, anne, ida], [], french)
  board.report(chose(relay, :french))
  board.report(:speaker_on(elder))
  expect board.plan().channels
    == [:finishing(anne.mic), :direct(into_french.mic), :finishing(relay.mic)]
  expect board.seat(relay).job is none and board.seat(relay).hears == anne.mic

  board.pass_time(4s)
  expect board.feed(:indigenous) == :finishing(relay.mic)
  expect board.seat(relay).hears == into_french.mic
}

test "nobody is played a relay of their own output" {
  var board = meeting([anne, ida], [benoit], elder)
  for who in [ida, benoit] { board.report(chose(who, :french)) }
  board.report(:speaker_on(stray))
  expect board.headsets() == [some(ida.mic), some(stray), some(anne.mic)]

  // Ida has stopped, so Anne no longer hears her.
  board.report(:finished(ida.mic))
  expect board.headsets() == [some(stray), some(anne.mic), some(anne.mic)]
}

test "if two who are finishing choose each other's channels, whoever joined last goes without" {
  var board = meeting([anne, ida], [], english)
  board.report(:speaker_on(stray))
  board.report(chose(ida, :french))
  expect board.headsets() == [some(stray), some(anne.mic)]
  board.report(chose(anne, :indigenous))
  expect board.headsets() == [some(ida.mic), some(stray)]
}

test "three who are finishing can make a chain, but not a loop" {
  into_french = one_way(41, :english, :french)
  var board = meeting([into_french, ida, anne], [benoit], english)
  board.report(:speaker_on(french))
  board.report(:speaker_on(stray))
  expect board.plan().channels
    == [:finishing(anne.mic), :finishing(into_french.mic), :finishing(ida.mic)]

  board.report(chose(into_french, :indigenous))
  board.report(chose(ida, :english))
  for who in [anne, benoit] { board.report(chose(who, :french)) }
  expect board.headsets() == [some(ida.mic), some(anne.mic), some(stray), some(into_french.mic)]
}
