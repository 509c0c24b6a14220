// The answer that the daemon gets: what everyone should hear.

import ./language { Language, Mic }
import ./prompts { Prompt }
import ./routing { Job }

// The one source of a listeners' channel, or why it has none.
pub type Feed =
  // The speaker, who is using this channel's language.
  | floor(Mic)
  // An interpreter who hears the speaker.
  | direct(Mic)
  // An interpreter who hears another interpreter.
  | relay(Mic)
  | unserved(Reason)
  // An interpreter who is finishing their sentence, though the language or their job has changed.
  | finishing(Mic)

pub type Reason =
  // This meeting has no channel for the language.
  | not_offered
  // Nobody has the floor.
  | no_speaker
  // The speaker hasn't declared a language.
  | undeclared
  // Nobody who's on air is free to work into this language.
  | no_interpreter
  // An interpreter has this channel's job, and will start once someone has finished.
  | waiting

// The channel that an interpreter is finishing on, and for how many more microseconds at most.
pub data Countdown { channel: Language, time_left: Duration }

// What happens at one interpreter's seat.
pub data Seat {
  mic: Mic,
  // The microphone to play in their headset. It's none when they should hear silence.
  hears: Mic?,
  // What they've been given to interpret. It may have to wait, so only the channels say whose
  // microphone to play.
  job: Job?,
  prompt: Prompt,
  // It's none unless they're finishing.
  finishing: Countdown?,
  // The channel that they've chosen to listen to, whether or not it's being played.
  choice: Language?,
}

pub data Plan {
  // The microphone that has the floor.
  floor: Mic?,
  // The listeners' channels, indexed by Language.
  channels: [Feed; 3],
  // One for each interpreter, in the order they joined.
  seats: List<Seat>,
  // Whether to ask the chair to pause. The channels' reasons say why, apart from any that someone
  // is finishing on.
  should_pause: Bool,
}
