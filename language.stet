// The languages of a meeting, and the people who work between them.

// The daemon knows which Indigenous language a meeting has. Routing is the same for any of them.
pub type Language = english | french | indigenous

// A set of languages.
pub data Languages { english: Bool = false, french: Bool = false, indigenous: Bool = false }

pub fn Languages.has(self, language: Language) -> Bool {
  // The rules' claims call this too, so they wouldn't notice a slip here.
  claim result == [@english, @french, @indigenous][Int(language)]

  match language {
    :english => @english
    :french => @french
    :indigenous => @indigenous
  }
}

// The daemon's number for a microphone. The floor and the booths share one numbering.
pub type Mic = u32

// An interpreter, who is known by their microphone. They can work from any language that they
// understand into any other that they speak, one at a time.
pub data Interpreter { mic: Mic, understands: Languages, speaks: Languages }

pub fn Interpreter.can_work(self, from: Language, into: Language) -> Bool {
  from != into and @understands.has(from) and @speaks.has(into)
}
