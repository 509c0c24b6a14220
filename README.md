# Interpreted Meeting Switchboard
A library for a C audio daemon. It decides which microphone feeds each language channel and each interpreter's headset, in a meeting held in English, French and perhaps an Indigenous language. It builds relays, prompts tired interpreters to swap, and asks the chair to pause when a language loses coverage. The daemon keeps the sound and the clock.

## Build it, and run the demo
```sh
stet release switchboard.stet --lib c -o out
cc -O2 -iquote out hosts/c/demo.c out/switchboard_rt.c out/libswitchboard.a -pthread -o out/demo
out/demo
```
The demo plays a short meeting, and is the place to start a daemon from. This is one of its plans:
```text
An Elder answers in Inuktitut, and the relay turns round.
  English    Ida, direct
  French     Anne, by relay
  Inuktitut  Elder, on the floor
    Anne hears Ida, English into French
    Benoit hears Ida
    Ida hears Elder, Inuktitut into English
```
`test/hosts.sh` builds and runs the C tests and the demo.

## Calling it
out/switchboard.h describes every type. Each name there begins with `switchboard_`.

| Call | When |
|-|-|
| `Switchboard_new(&settings)` | Once for each meeting. The settings say whether there's an Indigenous channel, and how long a turn and a rest are. |
| `Switchboard_pass_time(&board, microseconds)` | Before each event, and every second or so, with the time since the last such call. |
| `Switchboard_report(&board, &event)` | When a microphone goes on or off, a language is declared, or an interpreter joins or leaves. |
| `Switchboard_plan(&board)` | After either of those. It gives each channel's source, each interpreter's headset, job and prompt, and whether to pause. |
| `drop_Plan`, `drop_Switchboard` | To free them. |

- Apply a plan all at once. Half of an old relay and half of a new one could make a loop.
- Show each new plan's prompts at once. When a partner switches on, the tired interpreter may have to wait for someone else.
- The calls allocate, so make them on a control thread, one at a time, and not in the audio callback. A plan is a copy, which can go to another thread. An event and its plan take about 2 µs with 6 interpreters, and under 200 µs with 600.
- An event that makes no sense, such as a button at an empty seat, is refused. A malformed one, such as a language number that doesn't exist or a time beyond ±2^60 µs, aborts the process unless the call is inside `switchboard_TRY`. That includes `INT64_MAX` as a turn that never ends.
- Running out of memory aborts too, unless the call is inside `switchboard_TRY`. If it stops `report` or `pass_time`, the switchboard may be half changed, so begin a new one.

NOTES.md has the decisions that the spec left open, such as how a handover goes.

## What's proved
These hold with any number of interpreters. The claims are on the four calls in switchboard.stet, and event_rules.stet, rules.stet and fatigue.stet define their terms.

Of every call:
- A meeting begins with an empty room, nobody tired, and the channels, turn and rest that were asked for.
- Every valid event is accepted and recorded exactly: who has the floor, each declared language, who has joined and who is on air. Any other is refused with the right reason, and changes nothing.
- Time on a channel while someone has the floor is counted as work, and only an unbroken rest clears it. No event changes the count. A negative time is refused, and changes nothing.
- Passing time takes nobody off their channel, and how tired someone at work is makes no difference to who works after an event.
- No well-formed call panics.

Of every plan's sound:
- An interpreter never hears their own output, directly or through a relay.
- Each channel has exactly one source, or is reported as unserved with a true reason. The source is the speaker, if they declared that language, or else an interpreter who is on air, speaks it, and hears a source in a language that they understand.
- An interpreter who is given a job is the source of that channel.
- No channel or headset plays a microphone that's off.
- An interpreter who understands the speaker hears the floor. Any other hears a direct channel that they understand, or the floor if there's none.
- A channel is only relayed if nobody on air could do it directly, apart from the one interpreter who feeds the relay and whom nobody on air could replace.
- As many channels are served as the interpreters on air can serve, directly or by a relay from another of the meeting's channels.
- While someone has the floor, the chair is asked to pause exactly when one of the meeting's channels is unserved.

Of every plan's prompts:
- Everyone who has a job and has worked a turn is told to hand over, or that there's no relief. Nobody else is.
- If a tired interpreter has a fresh partner with no job, they're told to hand over to someone who can do their job. The only exception is when each such partner is asked to relieve the other booth, or is called on air during a pause.
- A swap is put to both partners, and each is told the other's microphone.
- Nobody who's tired is asked to start work.

## What's only tested
- What follows when a swap is obeyed. Switching off when told to loses no channel and puts nobody tired to work, and obeying every prompt relieves everyone who can be relieved, apart from the delay that NOTES.md describes. A swap that needs a relay or a change of channel is also tried out at run time, before it's offered.
- Which partner is asked, that a relay or a change of channel is offered when no partner is spare, and that a resting interpreter is called on air when that would serve a language or end a relay.
- Who gets a channel when several could, which channel wins a tie, and that interpreters aren't moved between channels for nothing.
- That an undeclared microphone leaves no trace once it's off, apart from the time that it took, that an event reported twice changes nothing, and that headsets only change when the floor or a channel does.
- That someone who has stopped and is still tired is only put back to work to serve a channel or end a relay.
- The C interface, by hosts/c/tests.c.

model.tests runs generated meetings against a brute-force model, and handover.tests obeys their prompts in every order. The library can't tell whether people really speak the language that they declared, or whether the daemon follows the plan.
