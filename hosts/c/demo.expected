The chair opens in French, which Ida doesn't know.
  English    Anne, direct
  French     Chair, on the floor
  Inuktitut  Ida, by relay
    Anne hears Chair, French into English
    Benoit hears Chair
    Ida hears Anne, English into Inuktitut

An Elder answers in Inuktitut, while Anne and Ida finish the chair's question.
  English    Anne, finishing
  French     UNSERVED: waiting
  Inuktitut  Ida, finishing
    Anne hears Elder, English into French  [finishing on English, 4 s left]
    Benoit hears Elder
    Ida hears Anne, Inuktitut into English  [finishing on Inuktitut, 8 s left]

Anne presses "finished", and Ida has one allowance more.
  English    UNSERVED: waiting
  French     UNSERVED: waiting
  Inuktitut  Ida, finishing
    Anne hears Elder, English into French
    Benoit hears Elder
    Ida hears Elder, Inuktitut into English  [finishing on Inuktitut, 4 s left]

Ida's time runs out, and the relay turns round.
  English    Ida, direct
  French     Anne, by relay
  Inuktitut  Elder, on the floor
    Anne hears Ida, English into French
    Benoit hears Ida
    Ida hears Elder, Inuktitut into English

Half an hour passes.
  English    Ida, direct
  French     Anne, by relay
  Inuktitut  Elder, on the floor
    Anne hears Ida, English into French  [hand over to Benoit]
    Benoit hears Ida  [take over from Anne]
    Ida hears Elder, Inuktitut into English  [tired, with no relief]

Benoit listens to the French channel, to pick up Anne's terms before he takes over.
  English    Ida, direct
  French     Anne, by relay
  Inuktitut  Elder, on the floor
    Anne hears Ida, English into French  [hand over to Benoit]
    Benoit hears Anne  [chose French]  [take over from Anne]
    Ida hears Elder, Inuktitut into English  [tired, with no relief]

Benoit takes over from Anne. Then Ida's connection drops, and he finishes her last sentence.
  English    UNSERVED: no interpreter
  French     Benoit, finishing
  Inuktitut  Elder, on the floor
    Anne hears Elder
    Benoit hears Elder  [chose French]  [finishing on French, 4 s left]
  CHAIR, PLEASE PAUSE

Benoit clears his choice, and Tina sits down. She has all three languages.
  English    UNSERVED: no interpreter
  French     UNSERVED: no interpreter
  Inuktitut  Elder, on the floor
    Anne hears Elder
    Benoit hears Elder
    Tina hears Elder  [go on air]
  CHAIR, PLEASE PAUSE

Tina switches on.
  English    Tina, direct
  French     Benoit, by relay
  Inuktitut  Elder, on the floor
    Anne hears Tina
    Benoit hears Tina, English into French
    Tina hears Elder, Inuktitut into English

Ida is back ten minutes later. Tina and Benoit finish before their channels change hands.
  English    Tina, finishing
  French     Benoit, finishing
  Inuktitut  Elder, on the floor
    Anne hears Elder
    Benoit hears Tina  [finishing on French, 8 s left]
    Tina hears Elder, Inuktitut into French  [finishing on English, 4 s left]
    Ida hears Elder, Inuktitut into English

Tina is now free to do French directly.
  English    Ida, direct
  French     Tina, direct
  Inuktitut  Elder, on the floor
    Anne hears Ida
    Benoit hears Ida
    Tina hears Elder, Inuktitut into French
    Ida hears Elder, Inuktitut into English

