import ./cast { anne, benoit, between, ida, mary, one_way, set_of, tina, ulaayu }

const bilingual = set_of([:english, :french])
const trilingual = set_of(Language.all)

fn works(who: Interpreter, from: Language, into: Language) -> Route {
  Route { mic: who.mic, job: Job { from, into } }
}

test "one booth turns round when the language changes" {
  expect choose(bilingual, :english, [anne, ida], []) == [works(anne, :english, :french)]
  expect choose(bilingual, :french, [anne, ida], []) == [works(anne, :french, :english)]
}

test "a third language is relayed through English, in both directions" {
  expect choose(trilingual, :indigenous, [anne, ida], [])
    == [works(ida, :indigenous, :english), works(anne, :english, :french)]
  expect choose(trilingual, :french, [anne, ida], [])
    == [works(anne, :french, :english), works(ida, :english, :indigenous)]
}

test "a language can be interpreted without having a channel of its own" {
  expect choose(bilingual, :indigenous, [anne, ida], [])
    == [works(ida, :indigenous, :english), works(anne, :english, :french)]
}

test "a relay doesn't go through a language that has no channel" {
  no_english = between(40, [:french, :indigenous])
  expect choose(bilingual, :english, [ida, no_english], []) == []
}

test "a direct interpreter replaces a relay, even if someone has to change channel" {
  relayed = [works(tina, :indigenous, :english), works(anne, :english, :french)]
  expect choose(trilingual, :indigenous, [tina, anne], []) == relayed
  expect choose(trilingual, :indigenous, [tina, anne, ida], relayed)
    == [works(ida, :indigenous, :english), works(tina, :indigenous, :french)]
}

test "the only one who understands the speaker takes the channel that can be relayed from" {
  into_english = one_way(40, :french, :english)
  expect choose(trilingual, :indigenous, [tina, into_english], [])
    == [works(tina, :indigenous, :french), works(into_english, :french, :english)]
}

test "two interpreters never relay each other when neither understands the speaker" {
  expect choose(trilingual, :indigenous, [anne, benoit], []) == []
}

test "one interpreter serves one channel, and stays on it" {
  expect choose(trilingual, :indigenous, [tina], []) == [works(tina, :indigenous, :english)]
  on_french = [works(tina, :indigenous, :french)]
  expect choose(trilingual, :indigenous, [tina], on_french) == on_french
}

test "a tie between two channels goes to English, and then to French" {
  expect choose(trilingual, :english, [tina], []) == [works(tina, :english, :french)]
  expect choose(trilingual, :french, [tina], []) == [works(tina, :french, :english)]
  expect choose(trilingual, :indigenous, [tina], []) == [works(tina, :indigenous, :english)]
}

test "a tie between two ways round a relay is settled in the same order" {
  no_english = between(40, [:french, :indigenous])
  expect choose(trilingual, :english, [no_english, tina], [])
    == [works(tina, :english, :french), works(no_english, :french, :indigenous)]
  expect choose(trilingual, :french, [ida, tina], [])
    == [works(tina, :french, :english), works(ida, :english, :indigenous)]
}

test "a relay isn't turned round for nothing" {
  through_french = [works(tina, :indigenous, :french), works(anne, :french, :english)]
  expect choose(trilingual, :indigenous, [tina, anne], through_french) == through_french
}

test "filling one channel doesn't disturb the other" {
  expect choose(
    trilingual,
    :english,
    [tina, ulaayu],
    [works(anne, :english, :french), works(tina, :english, :indigenous)],
  ) == [works(tina, :english, :indigenous), works(ulaayu, :english, :french)]
}

test "when one of two direct interpreters goes, the other keeps their channel" {
  both = [works(ida, :indigenous, :english), works(tina, :indigenous, :french)]
  expect choose(trilingual, :indigenous, [tina], both) == [works(tina, :indigenous, :french)]
  expect choose(trilingual, :indigenous, [tina, anne], both)
    == [works(tina, :indigenous, :french), works(anne, :french, :english)]
}

fn once_french_is_spoken(on_air: [Interpreter], previous: [Route]) -> List<Route> {
  reroute(trilingual, :french, on_air, previous, Fatigue(30m, 10m))
}

test "at a change of language, the job that's left goes to whoever has been on air longest" {
  expect once_french_is_spoken([tina, mary, anne], [works(anne, :english, :french)])
    == [works(anne, :french, :english), works(tina, :french, :indigenous)]
}

test "at a change of language, someone who was working needn't get the first job" {
  expect once_french_is_spoken([anne, tina, mary], [works(tina, :english, :french)])
    == [works(anne, :french, :english), works(tina, :french, :indigenous)]
}
