# Interpreted Meeting Switchboard
A library for a C audio daemon. It decides which microphone feeds each language channel and each interpreter's headset, in a meeting held in English, French and perhaps an Indigenous language. It builds relays, prompts tired interpreters to swap, and asks the chair to pause when a language loses coverage. The daemon keeps the sound and the clock.

## Build it, and run the demo
```sh
stet release switchboard.stet --lib c -o out
cc -O2 -iquote out hosts/c/demo.c out/switchboard_rt.c out/libswitchboard.a -pthread -o out/demo
out/demo
```
The demo plays a short meeting, and is the place to start a daemon from. This is one of its plans:
```text
An Elder answers in Inuktitut, and the relay turns round.
  English    Ida, direct
  French     Anne, by relay
  Inuktitut  Elder, on the floor
    Anne hears Ida, English into French
    Benoit hears Ida
    Ida hears Elder, Inuktitut into English
```
`test/hosts.sh` builds and runs the C tests and the demo.

## Calling it
out/switchboard.h describes every type. Each name there begins with `switchboard_`.

| Call | When |
|-|-|
| `Switchboard_new(&settings)` | Once for each meeting. The settings say whether there's an Indigenous channel, and how long a turn and a rest are. |
| `Switchboard_pass_time(&board, microseconds)` | Before each event, and every second or so, with the time since the last such call. |
| `Switchboard_report(&board, &event)` | When a microphone goes on or off, a language is declared, or an interpreter joins or leaves. |
| `Switchboard_plan(&board)` | After either of those. It gives each channel's source, each interpreter's headset, job and prompt, and whether to pause. |
| `drop_Plan`, `drop_Switchboard` | To free them. |

- Apply a plan all at once. Half of an old relay and half of a new one could make a loop.
- The calls allocate, so make them on a control thread, one at a time, and not in the audio callback. A plan is a copy, which can go to another thread. An event and its plan take about 2 µs with 6 interpreters, and 160 µs with 600.
- An event that makes no sense, such as a button at an empty seat, is refused. A malformed one, such as a language number that doesn't exist or a time over 2^60 µs, aborts the process unless the call is inside `switchboard_TRY`, and so does running out of memory.

NOTES.md has the decisions that the spec left open, such as how a handover goes.

## What's proved
These hold for every plan, with any number of interpreters. rules.stet has the exact statements.
- An interpreter never hears their own output, directly or through a relay.
- Each channel has exactly one source, or is reported as unserved with a true reason. The source is the speaker, if they declared that language, or else an interpreter who is on air, speaks it, and hears a source in a language that they understand.
- No channel or headset plays a microphone that's off.
- A channel is only relayed if nobody on air could do it directly, apart from the one interpreter who feeds the relay and whom nobody on air could replace.
- As many channels are served as the interpreters on air can serve.
- While someone has the floor, the chair is asked to pause exactly when one of the meeting's channels is unserved.

It's also proved that a refused event changes nothing, that passing time takes nobody off their channel, and that no well-formed call panics.

## What's only tested
- That events are followed correctly: who has the floor, which language was declared, who is on air, and which events are refused. The proofs take that record as their starting point.
- Counting work and rest, and all of the interpreters' prompts.
- That interpreters aren't moved between channels for nothing, and what a resting interpreter is given to listen to.
- The C interface, by hosts/c/tests.c.

model.tests runs generated meetings against a brute-force model. The library can't tell whether people really speak the language that they declared, or whether the daemon follows the plan.
