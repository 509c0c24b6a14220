// The people whom the tests share.

import ./language { Interpreter, Language, Languages, Mic }

pub fn set_of(languages: [Language]) -> Languages {
  Languages {
    english: languages.has(:english),
    french: languages.has(:french),
    indigenous: languages.has(:indigenous),
  }
}

// Returns an interpreter who works in every direction between these languages.
pub fn between(mic: Mic, languages: [Language]) -> Interpreter {
  Interpreter { mic, understands: set_of(languages), speaks: set_of(languages) }
}

pub fn one_way(mic: Mic, from: Language, into: Language) -> Interpreter {
  Interpreter { mic, understands: set_of([from]), speaks: set_of([into]) }
}

// Three partners in the English and French booth.
pub const anne = between(11, [:english, :french])
pub const benoit = between(12, [:english, :french])
pub const claire = between(13, [:english, :french])

// Two partners in the Inuktitut booth, who have no French.
pub const ida = between(21, [:indigenous, :english])
pub const joanasie = between(22, [:indigenous, :english])

// One who has no English.
pub const mary = between(23, [:indigenous, :french])

// Two who have all three languages.
pub const tina = between(31, Language.all)
pub const ulaayu = between(32, Language.all)
