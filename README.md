# Interpreted Meeting Switchboard
A library for a C audio daemon. It decides which microphone feeds each language channel and each interpreter's headset, in a meeting held in English, French and perhaps an Indigenous language. It builds relays, lets interpreters finish their sentence when the language or their channel changes, lets a resting interpreter listen to a channel, prompts tired interpreters to swap, and asks the chair to pause when a language loses coverage. The daemon keeps the sound and the clock.

## Build it, and run the demo
```sh
stet release switchboard.stet --lib c -o out
cc -O2 -iquote out hosts/c/demo.c out/switchboard_rt.c out/libswitchboard.a -pthread -o out/demo
out/demo
```
The demo plays a short meeting, and is the place to start a daemon from. This is one of its plans:
```text
An Elder answers in Inuktitut, while Anne and Ida finish the chair's question.
  English    Anne, finishing
  French     UNSERVED: waiting
  Inuktitut  Ida, finishing
    Anne hears Elder, English into French  [finishing on English, 4 s left]
    Benoit hears Elder
    Ida hears Anne, Inuktitut into English  [finishing on Inuktitut, 8 s left]
```
`test/hosts.sh` builds and runs the C tests and the demo.

## Calling it
out/switchboard.h describes every type. Each name there begins with `switchboard_`.

| Call | When |
|-|-|
| `Switchboard_new(&settings)` | Once for each meeting. The settings say whether there's an Indigenous channel, how long a turn and a rest are, and the allowance for finishing a sentence, from zero to 60 seconds. |
| `Switchboard_pass_time(&board, microseconds)` | Before each event, every second or so, and when a seat's time left runs out, with the time since the last such call. |
| `Switchboard_report(&board, &event)` | When a microphone goes on or off, a language is declared, or an interpreter joins, leaves, presses "finished", or chooses a channel to listen to or clears that choice. |
| `Switchboard_plan(&board)` | After either of those. It gives each channel's source, each interpreter's headset, job, prompt, choice of channel and time left to finish, and whether to pause. |
| `drop_Plan`, `drop_Switchboard` | To free them. |

- Apply a plan all at once. Half of an old relay and half of a new one could make a loop.
- Mix from `channels`, and play a `finishing` microphone like any other source. A seat's `job` may still be waiting, so it doesn't say who is heard. Show the chair a finishing channel, so that they can hold the next speaker.
- Feed a headset from its seat's `hears`, and never from its `choice`, which is only for the console. A choice is shown even when playing it would disturb a job, or bring an interpreter's own voice back.
- Show each new plan's prompts at once, since they can change in the middle of a swap. `relief_coming` tells a tired interpreter to stay on air, since they can hand over once those who are shown `go_on_air` have switched on.
- The calls allocate, so make them on a control thread, one at a time, and not in the audio callback. A plan is a copy, which can go to another thread. An event and its plan take about 2 µs with 6 interpreters, and under 200 µs with 600.
- An event that makes no sense, such as a button at an empty seat, is refused. A malformed one, such as a language number that doesn't exist or a time beyond ±2^60 µs, aborts the process unless the call is inside `switchboard_TRY`. That includes `INT64_MAX` as a turn that never ends. An allowance that's out of range is always just refused. If `switchboard_TRY` was given a heap, a stopped call loses that heap's switchboard and plans too.
- Running out of memory aborts too, unless the call is inside `switchboard_TRY`. If it stops `report` or `pass_time`, the switchboard may be half changed, so begin a new one.

### Timing a finishing
The library has no clock, so a finishing only runs out when the daemon calls `pass_time`.
- After each plan, set a timer for the smallest `finishing.time_left` of any seat, or for the usual second if that's sooner. `next_tick` in the demo works it out. That covers a relay's change of headset too, since its source has a time of their own.
- When the timer fires, pass the time that a monotonic clock measured, and apply a new plan. A late timer keeps the new speaker off their channel for that much longer, but the lateness doesn't add up: one long step ends the same finishings as several short ones.
- Pass the time *before* reporting an event. Otherwise the time before the event is taken out of any allowance that it begins.

NOTES.md has the decisions that the spec left open, such as how a handover goes, and the rules on finishing and listening.

## What's proved
These hold with any number of interpreters, for well-formed calls. A malformed one aborts, as described above, and isn't refused. The claims are in switchboard.stet, and event_rules.stet, rules.stet, finishing_rules.stet, listening_rules.stet and fatigue.stet define their terms.

Of every call:
- A meeting begins with an empty room, nobody tired or finishing, and the channels, turn, rest and allowance that were asked for. An allowance is accepted exactly when it's from zero to 60 seconds.
- Every valid event is accepted and recorded exactly: who has the floor, each declared language, who has joined, who is on air and each choice of channel. Any other is refused with the right reason, and changes nothing.
- Time with a job while someone has the floor is counted as work, and only an unbroken rest clears it. No event changes the count. A negative time is refused, and changes nothing.
- Passing time takes nobody's job. When an event gives out the jobs, it makes no difference how tired those at work are, what the allowance is, or who is finishing.
- No call panics, unless memory runs out.

Of every plan:
- Headsets never make a loop: nobody is played their own microphone, directly or through other interpreters. Someone who has just stopped can still choose the channel of a relay who's finishing their last sentence.
- Each channel has exactly one source, or is reported as unserved.
- No channel or headset plays a microphone that's off.
- Everyone who has a job and has worked a turn is told to hand over, that relief is coming, or that there's none. Nobody else is.
- If a tired interpreter at work has a fresh partner with no job, they're told to hand over to someone who can do their job. The only exception is when each such partner is asked to relieve the other booth, is called on air during a pause, or is passed over because it would take both of them to keep their channel and an unserved one.
- Every swap that's offered passes a trial, by the routing that events use: the partner switches on, the tired interpreter switches off, and no channel is left without a job that had one at either point. For a swap that needs a relay or a change of channel, that's checked at run time. That the trial matches the real buttons is only tested.
- A swap is put to both partners, and each is told the other's microphone.
- Nobody who's tired is asked to start work.

A plan is made in three steps, and each step changes the one before only as its list says.

First, the jobs are given out, as if nobody were finishing or had chosen a channel:
- A channel's source is the speaker, if they declared that language, or else an interpreter who is on air, speaks it, and hears a source in a language that they understand. An unserved channel gives a true reason.
- An interpreter who is given a job is the source of that channel.
- An interpreter who understands the speaker hears the floor. Any other hears a direct channel that they understand, or the floor if there's none.
- A channel is only relayed if nobody on air could do it directly, apart from the one interpreter who feeds the relay and whom nobody on air could replace.
- Once the speaker's language is declared, as many channels are served as the interpreters on air can serve, directly or by a relay from another of the meeting's channels.
- At a change of language, even through a silence or an undeclared microphone, nobody who had no job gets one that could be done by a colleague on air who had a job and is left with none.
- While someone has the floor, the chair is asked to pause exactly when one of the meeting's channels is unserved at this step.

Second, interpreters finish their sentences:
- Someone who's on a channel directly or by relay while someone has the floor, and who stays on air, begins finishing there exactly when their language leaves the floor or they lose that channel's job, unless the allowance is zero. Nobody else ever begins. A relay whose source begins with them gets two allowances, and anyone else one.
- So with an allowance, after any event they either still have that job, or are heard on the channel with at least an allowance left.
- A finishing ends exactly when the time runs out, or they press "finished", switch off or leave, or their language has the floor and their job is on the same channel. Until then their time only counts down, except that a relay has one allowance from when its source stops. So it lasts two allowances at most.
- Whoever is finishing is on air, speaks their channel's language, and is heard on that channel and no other. Their seat shows the channel and the time left.
- Every other channel is unchanged, unless NOTES.md says that its job has to wait. Then it's unserved as waiting.
- Headsets change in just two ways. A relay who began finishing with their source hears that source, until it stops. Anyone else hears the floor in place of an interpreter who isn't yet on their job's channel, or is finishing an earlier language.
- Jobs, prompts and the request to pause don't change, so a wait never asks for a pause. While nobody is finishing, nothing changes.

Third, choices of channel are played:
- A seat shows its interpreter's choice. Nobody has one on joining, and only choosing, clearing or leaving changes it.
- Someone with a choice and no job hears what that channel's listeners hear, unless it's unserved, it would make a loop, or they're a relay who still hears their finishing source. No other headset changes.
- Channels, jobs, prompts, finishing and the request to pause are as they would be if nobody had chosen, both now and after any later calls.

## What's only tested
- What else follows when a swap is obeyed. Switching off while the prompt still stands, with the partner on, puts nobody tired to work, both booths can swap at once, and obeying every prompt relieves everyone who can be relieved, apart from the delay that NOTES.md describes.
- Which partner is asked, that a relay or a change of channel is offered when no partner is spare, and that a resting interpreter is called on air when that would serve a language or end a relay.
- That relief is shown as coming exactly when obeying the calls to go on air would lead to a handover.
- Who else gets a channel when several could, which channel wins a tie, and that interpreters aren't moved between channels for nothing.
- That an event reported twice changes nothing. With no allowance and no choices, that an undeclared microphone leaves no trace once it's off, apart from the time that it took, and that headsets only change when the floor or a channel does.
- That someone who keeps their channel's job goes on being heard there, unless they're a relay who has to wait for a new source.
- That two whole meetings, with and without an allowance, have the same plans whenever nobody is finishing. The proofs are about one call at a time.
- That as few as possible of those who have stopped and are still tired are put back to work.
- That it's whoever joined last who goes without, when several choices would make a loop together.
- The C interface, by hosts/c/tests.c.

switchboard_generated.tests runs generated meetings against a brute-force model, and prompts_generated.tests obeys their prompts in every order, both with no allowance. finishing_generated.tests runs meetings that have one against a model of finishing, and listening_generated.tests adds choices of channel and a model of listening. The library can't tell whether people really speak the language that they declared, or whether the daemon follows the plan.
