import ./cast { anne, benoit, one_way, set_of }
import ./meetings { declared }

const offered = set_of([:english, :french])

fn room_after(events: [Event]) -> Room {
  var room = Room()
  for event in events { room.apply(event, offered) }
  room
}

test "the latest microphone has the floor, and gives it back when it goes off" {
  var room =
    room_after([declared(1, :english), declared(2, :french), :speaker_on(1), :speaker_on(2)])
  expect room.floor() == 2 and room.spoken == :french
  room.apply(:speaker_on(1), offered)  // It's on already.
  expect room.floor() == 2
  room.apply(:speaker_off(2), offered)
  expect room.floor() == 1 and room.spoken == :english
}

test "only the declaration of the speaker who has the floor changes the language" {
  var room = room_after([:speaker_on(1)])
  expect room.spoken is none
  room.apply(declared(1, :english), offered)
  room.apply(declared(2, :indigenous), offered)
  expect room.spoken == :english
  room.apply(declared(1, :french), offered)
  expect room.spoken == :french
}

test "the language outlasts its speaker, but isn't passed on to the next" {
  var room = room_after([declared(1, :french), :speaker_on(1), :speaker_off(1)])
  expect room.floor() is none and room.spoken == :french
  room.apply(:speaker_on(2), offered)
  expect room.spoken is none
}

test "interpreters join off air, and leaving takes them off air" {
  var room = room_after([:joined(anne), :joined(benoit)])
  expect room.on_air == []
  for mic in [benoit.mic, anne.mic, benoit.mic] { room.apply(:interpreter_on(mic), offered) }
  expect room.on_air == [benoit, anne]
  room.apply(:interpreter_off(anne.mic), offered)
  room.apply(:left(benoit.mic), offered)
  expect room.on_air == [] and room.interpreters == [anne]
}

test "a microphone is never both a speaker's and an interpreter's" {
  var room = room_after([:joined(anne), :speaker_on(benoit.mic)])
  event: Event =
    each(:speaker_on(anne.mic), :speaker_off(anne.mic), declared(anne.mic, :french), :joined(anne))
  expect room.apply(event, offered) fails :mic_is_interpreters
  expect room.apply(:joined(benoit), offered) fails :mic_is_on_floor
}

test "an empty seat can't go on air or leave" {
  var room = room_after([:joined(anne), :left(anne.mic)])
  event: Event = each(:interpreter_on(anne.mic), :interpreter_off(anne.mic), :left(anne.mic))
  expect room.apply(event, offered) fails :not_joined
}

expect room_after([:joined(one_way(5, :french, :french))]) fails :no_language_pair
