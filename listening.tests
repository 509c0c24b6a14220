import ./cast { anne, benoit, ida }
import ./language { Interpreter }
import ./plan { Seat }
import ./room { Choice, Declaration, Event }
import ./switchboard { Settings, Switchboard }

// The floor's microphones.
const english: Mic = 1
const french: Mic = 2
const elder: Mic = 3

// Returns a meeting in which `speaker` has the floor. It has an Indigenous channel if Ida is on
// air.
fn meeting(on_air: [Interpreter], resting: [Interpreter], speaker: Mic) -> Switchboard {
  var board = Switchboard(Settings {
    has_indigenous_channel: on_air.has(ida),
    turn: 30m,
    rest: 10m,
    allowance: 4_000_000,
  })

  for who in on_air + resting { board.report(:joined(who)) }
  for who in on_air { board.report(:interpreter_on(who.mic)) }
  for at, mic in [english, french, elder] {
    board.report(:declared(Declaration { mic, language: Language.all[at] }))
  }

  board.report(:speaker_on(speaker))
  board
}

fn chose(who: Interpreter, channel: Language) -> Event { :chose(Choice { mic: who.mic, channel }) }

fn Switchboard.seat(self, who: Interpreter) -> Seat {
  @plan().seats.first_where(seat => seat.mic == who.mic) else panic("they've joined")
}

test "a seat shows its choice until it's changed or cleared" {
  var board = meeting([anne], [benoit], english)
  before = board.plan()
  expect board.seat(benoit).choice is none

  for channel in [Language.french, :french, :english] {
    board.report(chose(benoit, channel))
    expect board.seat(benoit).choice == channel and board.seat(anne).choice is none
  }

  for _ in 0..2 {
    board.report(:cleared_choice(benoit.mic))
    expect board.plan() == before
  }
}

test "a channel that the meeting doesn't have is refused, and the old choice stays" {
  var board = meeting([anne], [benoit], english)
  board.report(chose(benoit, :french))
  before = board.plan()
  expect board.report(chose(benoit, :indigenous)) fails :no_such_channel
  expect board.plan() == before
}

test "a choice goes when its interpreter leaves, and an empty seat can't choose or clear" {
  var board = meeting([anne], [benoit], english)
  board.report(chose(benoit, :french))
  board.report(:left(benoit.mic))
  for event in [chose(benoit, :french), chose(benoit, :indigenous), :cleared_choice(benoit.mic)] {
    expect board.report(event) fails :not_joined
  }

  board.report(:joined(benoit))
  expect board.seat(benoit).choice is none and board.seat(benoit).hears == english
}
