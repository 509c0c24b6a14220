# Reviews

## 2027-01-09, of 794e492
**No bug found.**

### What was tried
All of it went through the built C library, from callers that aren't committed.
- About 45 million generated events and steps of time, with 2 to 8 interpreters, both two-way and of any mix. Each meeting ran with no allowance, with one, and with choices too. The checks were for loops, microphones that are off, the best coverage, both of the ticket's must-holds, who goes without in a loop, who gets a vacant channel, needless moves, repeated events, one long step against many short ones, and what follows when one booth or both obey a prompt.
- The edges: allowances from `INT64_MIN` to `INT64_MAX`, the last microsecond of a finishing, ten steps of 2^60 µs, microphones 0 and 2^32 - 1, malformed events inside `switchboard_TRY`, and a plan freed on another thread. Valgrind found nothing in the well-formed ones.
- Speed, with everyone on air, tired workers and choices: an event and its plan take 1 µs with 6 interpreters, 165 µs with 600 and 12 ms with 6,000.

### For the owner to decide
Each was seen, and README.md or NOTES.md allows it, but it could hurt someone. The likeliest to matter come first. A turn is 30 minutes, a rest 10 and the allowance 4 seconds.

1. **A prompt can change in the middle of a swap.** English is being spoken. Ida (English and Indigenous) is alone on air, and tired. Two trilingual interpreters are seated. Ida is told to hand over to the second, who switches on and is given French. Her prompt now names the first. If she switches off as she was first told to, the Indigenous channel is unserved.
2. **An open microphone can take the work with no handover.** Anne and Benoit are both on air, Anne since earlier. Benoit has French, and Anne has had a full rest. A French speaker begins: English goes to Anne, and Benoit has no job. Neither was prompted, and Anne may have left her seat.
3. **An undeclared speaker counts as a rest.** Anne is tired. Someone speaks for 10 minutes at an undeclared microphone, which she hears. Afterward she's fresh, and her prompt is gone for another turn.
4. **A newcomer inherits a seat's tiredness.** Anne works a turn and leaves, and someone fresh joins at her microphone. French is unserved and the chair is asked to pause, but the newcomer isn't called on air. The other way round, a tired interpreter who moves to another microphone counts as fresh.
5. **A pause is asked for although a relay could cover the language.** There's no Indigenous channel, and English is being spoken. One interpreter on air has English and the Indigenous language, and another has that and French. French is unserved.
6. **Someone can hear a relay of their last sentence.** Anne interprets French into English, and Ida relays her on the Indigenous channel, which Anne has chosen. The speaker stops, and Anne switches off. For up to 4 s she hears Ida finishing what Anne said. It's no loop, and the ticket asks for it, but SPEC.md says "never receives their own output, directly or through a relay".
7. **A malformed call can cost the meeting.** A language numbered 3, or `INT64_MAX` as a turn, stops the call, which aborts the daemon outside `switchboard_TRY`. Inside it, the switchboard survives only if the heap is `NULL`. With a heap, every later call gives `HEAP_LOST`.
8. **With one-way interpreters, a relay can use the wrong person.** French is being spoken. On air are Tina (all three languages), A (English into Indigenous) and B (Indigenous into English). Tina and A work a turn, and Tina switches off and on. A, who had stopped and is tired, gets the relay again, though B is fresh and a relay the other way round would serve as much. A is at once told to hand over to B. Likewise, when the Indigenous language is spoken with only a French-into-English interpreter on air, both Tina and an English-into-French one are called on air, though Tina alone would do.

The open question in NOTES.md stands too. Someone who's finishing on their chosen channel under an undeclared microphone hears the speaker, as it says.
