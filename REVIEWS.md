# Reviews

## 2027-01-09, of 794e492
**No bug found.**

### What was tried
All of it went through the built C library, from callers that aren't committed.
- About 45 million generated events and steps of time, with 2 to 8 interpreters, both two-way and of any mix. Each meeting ran with no allowance, with one, and with choices too. The checks were for loops, microphones that are off, the best coverage, both of the ticket's must-holds, who goes without in a loop, who gets a vacant channel, needless moves, repeated events, one long step against many short ones, and what follows when one booth or both obey a prompt.
- The edges: allowances from `INT64_MIN` to `INT64_MAX`, the last microsecond of a finishing, ten steps of 2^60 µs, microphones 0 and 2^32 - 1, malformed events inside `switchboard_TRY`, and a plan freed on another thread. Valgrind found nothing in the well-formed ones.
- Speed, with everyone on air, tired workers and choices: an event and its plan take 1 µs with 6 interpreters, 165 µs with 600 and 12 ms with 6,000.

### For the owner to decide
Each was seen, and README.md or NOTES.md allows it, but it could hurt someone. The likeliest to matter come first. A turn is 30 minutes, a rest 10 and the allowance 4 seconds.

1. **A prompt can change in the middle of a swap.** English is being spoken. Ida (English and Indigenous) is alone on air, and tired. Two trilingual interpreters are seated. Ida is told to hand over to the second, who switches on and is given French. Her prompt now names the first. If she switches off as she was first told to, the Indigenous channel is unserved.
2. **An open microphone can take the work with no handover.** Anne and Benoit are both on air, Anne since earlier. Benoit has French, and Anne has had a full rest. A French speaker begins: English goes to Anne, and Benoit has no job. Neither was prompted, and Anne may have left her seat.
3. **An undeclared speaker counts as a rest.** Anne is tired. Someone speaks for 10 minutes at an undeclared microphone, which she hears. Afterward she's fresh, and her prompt is gone for another turn.
4. **A newcomer inherits a seat's tiredness.** Anne works a turn and leaves, and someone fresh joins at her microphone. French is unserved and the chair is asked to pause, but the newcomer isn't called on air. The other way round, a tired interpreter who moves to another microphone counts as fresh.
5. **A pause is asked for although a relay could cover the language.** There's no Indigenous channel, and English is being spoken. One interpreter on air has English and the Indigenous language, and another has that and French. French is unserved.
6. **Someone can hear a relay of their last sentence.** Anne interprets French into English, and Ida relays her on the Indigenous channel, which Anne has chosen. The speaker stops, and Anne switches off. For up to 4 s she hears Ida finishing what Anne said. It's no loop, and the ticket asks for it, but SPEC.md says "never receives their own output, directly or through a relay".
7. **A malformed call can cost the meeting.** A language numbered 3, or `INT64_MAX` as a turn, stops the call, which aborts the daemon outside `switchboard_TRY`. Inside it, the switchboard survives only if the heap is `NULL`. With a heap, every later call gives `HEAP_LOST`.
8. **With one-way interpreters, a relay can use the wrong person.** French is being spoken. On air are Tina (all three languages), A (English into Indigenous) and B (Indigenous into English). Tina and A work a turn, and Tina switches off and on. A, who had stopped and is tired, gets the relay again, though B is fresh and a relay the other way round would serve as much. A is at once told to hand over to B. Likewise, when the Indigenous language is spoken with only a French-into-English interpreter on air, both Tina and an English-into-French one are called on air, though Tina alone would do.

The open question in NOTES.md stands too. Someone who's finishing on their chosen channel under an undeclared microphone hears the speaker, as it says.

## 2027-01-09, of b37893d
**One small bug, in a prompt.** It puts nothing wrong on a channel or in a headset. A turn is 30 minutes, a rest 10 and the allowance 4 seconds.

### The bug: "no relief", when two people could give it together
The meeting has an Indigenous channel, and these four join:

| Microphone | Who | Understands | Speaks |
|-|-|-|-|
| 11 | Ida | English, Indigenous | both |
| 12 | Paul | French, Indigenous | French |
| 13 | Anne | English, French | both |
| 14 | Mary | French, Indigenous | both |

**Input.** Ida switches on, and an English speaker takes the floor. After 10 minutes Paul switches on, and relays Ida into French. Another 20 minutes pass. Both channels are served, and only Ida is tired.

**The right answer.** Ida is told to hand over, to whoever has to switch on first. Anne can do French directly, and Mary can relay her on the Indigenous channel. NOTES.md says that a tired interpreter "is still prompted to hand over when the others can keep every served channel going, by a relay or by changing channel". Its one exception, someone tired who's on air with no job, doesn't apply. It also says that a spare interpreter is asked to relieve a tired partner before they're asked to end a relay.

**What the library did.** Ida gets `no_relief`, Anne gets `go_on_air`, which only ends the relay, and Mary gets nothing. Ida is offered a handover once Anne has switched on, or at once if Mary's microphone was already on. Following that through keeps both channels served, with nobody tired at work.

### What was tried
All of it went through the released C library, from callers that aren't committed.
- A search of every reachable state, where the last review drew events at random: who is on air and in what order, who is tired, the language and the jobs, with no allowance. It covered every team of two or three, every two-way team of four, and about 2,800 other teams of four or five, for 45 million states. Each was checked against NOTES.md's rules on prompts, handovers and who gets a channel.
- README.md's advice on timers, at 180,000 points in generated meetings. No plan changed before the smallest time left ran out, and no wait outlasted two allowances.
- As a host would use it: from C++ and strict C99, eight meetings on eight threads, and a heap whose allocator fails at each of its calls in turn, which leaked nothing. A million interpreters joining and leaving took 3.5 s and 124 KB, and 60,000 floor microphones left on took 0.1 s. The search for a stand-in keeps to README.md's speeds.

### For the owner to decide
These follow on from the eight above. Each was seen, and README.md or NOTES.md allows it.

9. **Reporting the button before the language can cost the start of a speech.** Anne (English and French) and Ida (English and Indigenous) are on air. A microphone was last used for French, and the room has been silent for a minute. It's switched on and declared English, with no time in between. Both then "finish" French that nobody spoke: English and French listeners miss the first 4 s, and Indigenous listeners the first 8. In the other order nothing is lost, and README.md doesn't tell the daemon which to use.
10. **A forgotten microphone does hold people up,** though NOTES.md says that it "blocks nobody". An English one is left on, and gets the floor between two French speakers who are 5 s apart. The second one's first 4 s reach neither channel, while Anne "finishes" nothing. Left on through lunch, it counts as an hour's work, so she comes back tired.
11. **An interpreter can be moved to another channel in mid-sentence.** English is being spoken, and Tina (all three languages) is alone on air, on French. Anne is called on air, and switches on. Tina's microphone is at once on the Indigenous channel, with no prompt beforehand and no finishing, so the rest of her French sentence goes there.
12. **A remark shorter than the allowance reaches no channel.** During an English speech, the chair says 3 s of French. French is Anne, finishing, and English is waiting, until the floor goes back. No pause is asked for. The longer the allowance, the longer the remark that can be lost.
13. **Of two partners who are both on air, the one on air longer is asked,** even if they've worked more, or only work one way. That's who would get the channel, but NOTES.md's "and then whoever has worked least" can be read as applying to them too.
