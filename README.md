# Interpreted Meeting Switchboard
This is a library for the C audio daemon of a meeting that's held in English, French and perhaps an Indigenous language. The daemon reports what happens in the room, and the library answers with a *plan*, which says which microphone to play on each language's channel and in each interpreter's headset. The plan also prompts tired interpreters to swap, and asks the chair to pause when a language can't be covered. The daemon keeps the sound and the clock.

## The words that it uses
- The speaker whose microphone is being interpreted has the **floor**. The daemon **declares** which language each floor microphone is using.
- An interpreter is **on air** while their microphone is on, which says that they're ready to work.
- A **job** is to interpret from one language into another, for that language's channel. The library gives the jobs to interpreters who are on air. One can work from any language that they understand into any other that they speak, and anyone who can do the same job is their **partner**.
- A job is **direct** if its interpreter works from the speaker. A **relay** works from another interpreter, who is their **source**.
- Interpreters run a few seconds behind the speaker. So when the language changes, the speaker stops or an interpreter loses their job, they keep their channel while they end the sentence. That's called **finishing**, and the time that they get for it is the **allowance**. A new job **waits** until its interpreter, its channel and any source are free.
- **Work** is time with a job while someone has the floor. It adds up across short breaks, and only an unbroken **rest** clears it. An interpreter is **tired** once they've worked a **turn**.
- An interpreter who has no job can **choose** a channel to listen to.

## An example
Anne interprets between English and French, and the speaker changes language. Save this as example.c, in this folder:
```c
#include <stdio.h>
#include <stdlib.h>
#include "switchboard.h"

enum { SPEAKER = 1, ANNE = 11, SECOND = 1000 * 1000, MINUTE = 60 * SECOND };

// Reports an event, and stops if it's refused.
#define REPORT(board, name, ...) do { \
    switchboard_Event event = {.kind = switchboard_Event_##name, .name = __VA_ARGS__}; \
    if (switchboard_Switchboard_report(board, &event).kind != switchboard_NothingOrRefusal_ok) exit(1); \
  } while (0)

static void print_feed(switchboard_Feed feed) {
  switch (feed.kind) {
    case switchboard_Feed_floor: printf("microphone %u, the speaker", feed.floor); break;
    case switchboard_Feed_direct: printf("microphone %u, direct", feed.direct); break;
    case switchboard_Feed_relay: printf("microphone %u, by relay", feed.relay); break;
    case switchboard_Feed_finishing: printf("microphone %u, finishing", feed.finishing); break;
    case switchboard_Feed_unserved: printf("unserved"); break;
  }
}

static void show(const switchboard_Switchboard *board) {
  switchboard_Plan plan = switchboard_Switchboard_plan(board);
  printf("English: ");
  print_feed(plan.channels.data[switchboard_Language_english]);
  printf(". French: ");
  print_feed(plan.channels.data[switchboard_Language_french]);
  printf(".\n");
  switchboard_drop_Plan(&plan);
}

int main(void) {
  switchboard_Settings settings = {.turn = 30 * MINUTE, .rest = 10 * MINUTE, .allowance = 4 * SECOND};
  switchboard_SwitchboardOrBadTime made = switchboard_Switchboard_new(&settings);
  if (made.kind != switchboard_SwitchboardOrBadTime_ok) return 1;
  switchboard_Switchboard *board = &made.ok;

  switchboard_Languages both = {.english = true, .french = true};
  REPORT(board, joined, {.mic = ANNE, .understands = both, .speaks = both});
  REPORT(board, interpreter_on, ANNE);
  REPORT(board, declared, {.mic = SPEAKER, .language = switchboard_Language_english});
  REPORT(board, speaker_on, SPEAKER);
  show(board);

  REPORT(board, declared, {.mic = SPEAKER, .language = switchboard_Language_french});
  show(board);

  if (switchboard_Switchboard_pass_time(board, 4 * SECOND).kind != switchboard_NothingOrBadTime_ok) return 1;
  show(board);
  switchboard_drop_Switchboard(board);
}
```
Then build the library, and run the example. The first command takes about a minute, since it proves the library's claims and runs its tests.
```sh
stet release switchboard.stet --lib c -o out
cc -O2 -iquote out example.c out/switchboard_rt.c out/libswitchboard.a -pthread -o out/example
out/example
```
Anne gets four seconds to finish on the French channel, and then starts on English:
```text
English: microphone 1, the speaker. French: microphone 11, direct.
English: unserved. French: microphone 11, finishing.
English: microphone 11, direct. French: microphone 1, the speaker.
```
hosts/c/demo.c builds in the same way. It plays a longer meeting, with relays, headsets, prompts and a timer, and is the place to start a daemon from.

## Writing a daemon
out/switchboard.h describes every type. Each name there begins with `switchboard_`, and times are in microseconds.

| Call | When to make it |
|-|-|
| `Switchboard_new(&settings)` | Call it once for each meeting. The settings say whether there's an Indigenous channel, and how long a turn, a rest and the allowance are. The allowance is from zero to 60 seconds, and with zero nobody ever finishes. |
| `Switchboard_pass_time(&board, elapsed)` | Call it before each event, every second or so, and when a seat's time left runs out. Pass the time since the last such call. |
| `Switchboard_report(&board, &event)` | Call it when a microphone goes on or off, a language is declared, or an interpreter joins, leaves, presses "finished", or chooses a channel or clears that choice. |
| `Switchboard_plan(&board)` | Call it after either of those. It gives each channel's source, each interpreter's headset, job, prompt, choice and time left to finish, and whether to pause. |
| `drop_Plan`, `drop_Switchboard` | Call these to free a plan and a meeting. |

### Reporting events
- **Report a speaker's language before their button.** A microphone keeps its last language, so in the other order that language has the floor for an instant. The interpreters then finish a sentence that nobody spoke, and listeners miss up to two allowances of the speech.
- Pass the time before you report an event. Otherwise the time before the event is taken out of any allowance that it begins.
- Don't report a cough button, since a lone interpreter who switches off loses their channel at once.

### Following a plan
- **A remark that's shorter than the allowance can reach no channel.** If the chair says three seconds of French during an English speech, the interpreter is still finishing on French, and English is waiting for them. No pause is asked for. The longer the allowance, the longer the remark that can be lost, so show the chair which channels are finishing.
- Apply a plan all at once. Half of an old relay and half of a new one could make a loop.
- Mix from `channels`, and play a `finishing` microphone like any other source. A seat's `job` may still be waiting, so it doesn't say who is heard. What an unserved channel plays is up to you.
- Feed a headset from its seat's `hears`, and never from its `choice`, which is only for the console. A choice is shown even while it can't be played.
- Show each new plan's prompts at once, since they can change in the middle of a swap. `relief_coming` tells a tired interpreter to stay on air, since they can hand over once those who are shown `go_on_air` have switched on.
- A finishing only runs out when you call `pass_time`. So after each plan, set a timer for the smallest `finishing.time_left` of any seat, or for the usual second if that's sooner, as the demo's `next_tick` does. When it fires, pass the time that a monotonic clock measured, and apply a new plan. A late timer keeps the new speaker off their channel for that much longer, but the lateness doesn't add up.

### Threads and failures
- The calls allocate, so make them on a control thread, one at a time, and not in the audio callback. A plan is a copy, which can go to another thread. An event and its plan take about 2 µs with 6 interpreters, and under 200 µs with 600.
- An event that makes no sense, such as a button at an empty seat, is refused and changes nothing. So is a negative time. A turn or a rest that isn't positive is refused too, as is any allowance that's out of range.
- A malformed call, such as one with a language number that doesn't exist or a time beyond ±2^60 µs, aborts the process unless it's inside `switchboard_TRY`. That includes `INT64_MAX` as a turn that never ends. If `switchboard_TRY` was given a heap, a stopped call loses that heap's switchboard and plans too.
- Running out of memory aborts too, unless the call is inside `switchboard_TRY`. If it stops `report` or `pass_time`, the switchboard may be half changed, so begin a new one.

## What's proved
NOTES.md has the rules in full, and these numbers refer to it. The proofs cover well-formed calls, with any number of interpreters. `stet prove --list-claims` prints their exact terms.

- No call panics, unless memory runs out. A meeting begins as its settings ask, each valid event is recorded exactly, and any other is refused with the right reason. Work and rest are counted exactly.
- Headsets never make a loop (rule 1). Each plays the floor, unless it's due an interpretation, a finishing source or a chosen channel, and then it plays that.
- Each channel has one source or a true reason for having none. An interpreter on it is on air and has the languages for it, and no microphone that's off is played (rules 2 and 4).
- Once the speaker's language is declared, the jobs serve as many channels as those on air can, and use a relay only where they must. While someone has the floor, the chair is asked to pause exactly when a channel has neither the speaker nor a job (rules 3 and 5). At a change of language, the work stays with those who had it.
- Everyone who's tired and has a job is prompted, and never loses the job for being tired. Nobody tired is asked to start. A swap is put to both partners, and one is offered whenever a fresh partner has no job, isn't wanted elsewhere and isn't passed over (rule 6).
- Each call begins, counts down and ends finishings just as the rules say. A job waits exactly when it has to, and finishing changes no job, prompt or pause (rules 7, 8 and 10).
- Choices of channel are shown at their seats, and change nothing else but the headsets of those who have a choice and no job, either now or later (rule 9).
- Every swap that's offered passes a trial in which no channel loses its job (rule 11). For a swap that needs a relay or a change of channel, that's checked at run time.

## What's only tested
- The trial of a swap matches the real buttons. Switching off while the prompt still stands puts nobody tired to work, both booths can swap at once, and obeying every prompt relieves everyone who can be relieved.
- The right partner is asked, a relay or a change of channel is offered when no partner is spare, the right people are called on air, and relief is shown as coming exactly when it is.
- Ties are settled as NOTES.md says: who gets a channel, which channel is direct, which of two interpretations a headset plays, and who goes without when choices would make a loop. Nobody is moved for nothing, and as few of the tired as possible go back to work.
- Someone who keeps their job goes on being heard on its channel, apart from the exception in rule 10.
- Two whole meetings, with and without an allowance, have the same plans whenever nobody is finishing.
- An event that's reported twice changes nothing. With no allowance and no choices, an undeclared microphone leaves no trace but the time that it took, and headsets only change when the floor or a channel does.
- The C interface works, and so do the demo and the example above.

The library can't tell whether people really speak the language that they declared, or whether the daemon follows the plan.

## Changing it
Run `stet prove --thorough` and then `stet test --thorough --scripts`, and commit any change to proofs/found.

- switchboard.stet has the four calls and their claims, and plan.stet has the types of the answer.
- An event is recorded by room.stet. Then routing.stet gives out the jobs, and finishing.stet says who's finishing. fatigue.stet counts the work.
- A plan is made in three steps. plain_plan.stet shows the jobs, with the prompts from prompts.stet, relief.stet and trial.stet. delay.stet lets people finish, and listening.stet plays their choices.
- The files whose names end in rules.stet define the claims' terms, and those that end in proofs.stet have the lemmas.
- A file such as finishing.tests has examples, which share cast.tests and meetings.tests. One such as finishing_generated.tests checks generated meetings against a slow model. The scripts in test/ run the C programs.
