// Sets up the meetings that the examples use, and reads their plans.

import ./language { Interpreter, Language, Mic }
import ./plan { Feed, Seat }
import ./room { Choice, Declaration, Event }
import ./switchboard { Settings, Switchboard }

// The floor's microphones. The first three have declared their languages, `stray` hasn't, and
// `speaker` is the one that `speak` uses.
pub const english: Mic = 1
pub const french: Mic = 2
pub const elder: Mic = 3
pub const stray: Mic = 4
pub const speaker: Mic = 5

pub const three_channels = Settings {
  has_indigenous_channel: true,
  turn: 30m,
  rest: 10m,
  allowance: 4_000_000,
}

pub const two_channels = Settings { ..three_channels, has_indigenous_channel: false }
pub const no_allowance = Settings { ..three_channels, allowance: 0 }

// Returns a meeting that people have joined, and switched on in, in the order given.
pub fn meeting(
  settings: Settings,
  on_air: [Interpreter],
  off_air: [Interpreter] = [],
  floor: Mic? = none,
) -> Switchboard {
  var board = Switchboard(settings)
  for who in on_air + off_air { board.report(:joined(who)) }
  for who in on_air { board.report(:interpreter_on(who.mic)) }
  for at, mic in [english, french, elder] { board.report(declared(mic, Language.all[at])) }
  if floor is some(mic) { board.report(:speaker_on(mic)) }
  board
}

pub fn declared(mic: Mic, language: Language) -> Event { :declared(Declaration { mic, language }) }

pub fn chose(who: Interpreter, channel: Language) -> Event {
  :chose(Choice { mic: who.mic, channel })
}

// Has one speaker take the floor in a language, or change to it.
pub fn speak(edit board: Switchboard, language: Language) {
  board.report(declared(speaker, language))
  board.report(:speaker_on(speaker))
}

pub fn feed_on(board: Switchboard, channel: Language) -> Feed {
  board.plan().channels[Int(channel)]
}

pub fn seat_of(board: Switchboard, who: Interpreter) -> Seat {
  board.plan().seats.first_where(seat => seat.mic == who.mic) else panic("they've joined")
}
