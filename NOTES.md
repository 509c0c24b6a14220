# Notes

## Open questions
- **Should a relay who keeps their job get time to finish, if their new source has to wait?** A relay's source switches off, and the partner who replaces them is still finishing an earlier language on another channel. The relay's channel then waits too, and misses the end of their sentence. Rule 11 could be read as forbidding that. But only someone who loses their channel's job begins finishing, and the rules on waiting still apply, so we let it wait. It can only happen within two allowances of a change of language.
- **May a handover lose a channel that's only served once the partner is on?** Tina has all three languages, and is tired and alone on French. A partner for French would move her to the unserved Indigenous channel by switching on, and her switching off would leave it unserved again. We count that as losing its interpreter, so she's shown "no relief", as she would be once the partner was on.

## Rules that must always hold
1. An interpreter never hears their own output, directly or through a relay, even while people finish, and whatever channel anyone has chosen.
2. Each language channel has exactly one source, or is reported as unserved, even while people finish.
3. When jobs are given out, a direct interpretation is always chosen over a relay when one is available. The job may have to wait.
4. Listeners get their channel's language, from someone who understands the source, and who hears it unless they're finishing. A microphone that's off is never heard.
5. No language goes without a job if the interpreters on air could cover the meeting, though the job may have to wait. The chair is asked to pause whenever a language can't be covered, and never for a wait.
6. A tired interpreter is prompted to swap, but is never cut off for being tired.
7. An interpreter who's finishing is heard on the channel that they were on, and on no other, until it ends in one of the four ways below.
8. Finishing only delays. It lasts two allowances at most, and whenever nobody is finishing, the plan is the one that the meeting would have with no allowance.
9. A choice of channel affects only headsets. Channels, jobs, prompts, finishing and the request to pause are as they would be if nobody had chosen.
10. Anyone who has a job, or has no choice, hears what they would if nobody had chosen.
11. With an allowance, an interpreter who stays on air is never taken off a channel, while someone has the floor, without time to finish. A relay who keeps their job may still have to wait for a new source.
12. If nothing else has happened since the prompt, switching off as soon as the named partner is on leaves no channel without a job that had one.

## Other rules
The floor:
- When several microphones are on, the latest to be switched on has the floor. That lets the chair interrupt, and a forgotten microphone blocks nobody.
- When the speaker switches off, the floor goes back to the latest microphone that's still on.
- If there's none, the interpreters keep their jobs, and the speaker's own channel is unserved. That alone doesn't ask for a pause, but a language that lost its interpreter goes on asking until it's covered or someone speaks a language that can be.
- A change of language gives out the new jobs at once, and the seats show them, even if they have to wait.
- A microphone keeps its declared language. If it has none, every channel that nobody is finishing on is unserved, and the chair is asked to pause, since guessing could put the wrong language on a channel. Interpreters still hear the speaker, apart from a finishing relay.
- An undeclared microphone only suspends the jobs, though it may begin a finishing. Once it's off or has declared, the meeting goes on from the last declared language, with the interpreters in their places and any pause still asked for. The time in between isn't work.
- A meeting has one Indigenous language at most, and the library doesn't need to know which. It may be spoken and interpreted in a meeting that has no channel for it.
- What an unserved channel plays is up to the daemon.

Interpreters:
- An interpreter can work from any language that they understand into any other that they speak. Anyone who can do the same job is a partner.
- A microphone that's on means that its interpreter is ready. They count as available even when they're tired and have no job, and nothing asks them to switch off.
- A direct interpretation is available if its interpreter is on air, and isn't the only one who can feed the other channel. If only they understand the speaker, one channel is direct and the other is relayed from it.
- A relay never goes through a language that has no channel. If only such a relay could cover a language, the chair is asked to pause.
- Switching on doesn't take a channel from a partner. The handover happens when the outgoing interpreter switches off. A lone interpreter who switches off loses coverage at once, so the daemon shouldn't report a cough button.
- Among the ways to serve as many channels with as few relays, the one that's used puts back to work the fewest people who had stopped and are still tired. That comes before the other ties.
- While the language stays the same, a direct interpreter is only moved off their channel if that serves another, ends a relay or spares someone who's tired. A vacant channel goes to the free interpreter who has been on air longest.
- At a change of language, nobody who had no job is given one that could be done by a colleague on air who had a job and would be left with none. A silence or an undeclared microphone in between makes no difference. Otherwise a new channel is vacant like any other.
- If only one of two channels can be served directly, it's the one that gives more coverage, then the one that puts fewer tired people back to work, then the one whose interpreter can carry on, and then the first of English, French and the Indigenous language.
- An interpreter who doesn't understand the speaker hears a direct interpretation that they do understand, or else the floor. If there are two, it's the first in the order of the channels. That holds while they rest too, unless their choice of channel is being played.
- A microphone can't be the floor's and an interpreter's at once. To change an interpreter's languages, they leave and join again.

Finishing:
- A meeting's allowance is from zero to 60 seconds, and any other length is refused. With zero, nobody ever finishes.
- Finishing begins when a language leaves the floor, for a silence, another language or an undeclared microphone. Everyone whose job had started keeps their channel, even against the new speaker. The channel is reported as finishing, and their seat shows the channel and the time left.
- While the language on the floor stays the same, finishing also begins for anyone whose job had started, and who stays on air but no longer has a job on that channel. That covers a move, a relay who's replaced, and a relay whose source switches off. Nobody begins in this way during a silence.
- A job that starts during a silence has nothing to finish when another language follows, since no language leaves the floor then.
- A relay interpreter whose source begins finishing with them hears that source until the source stops finishing, for whatever reason, and has one allowance from then. Their time left includes their source's. Anyone else has one allowance. Time runs through silences, and a further change of language neither restarts nor shortens it.
- Finishing ends in four ways: the time left reaches zero; the interpreter presses "finished"; they switch off or leave; or the language that they're finishing has the floor and their job is on the same channel, whichever of those two comes last.
- That last way ends a relay interpreter's finishing even if their job must then wait for its source. Their channel waits too, and misses the end of the old sentence.
- "Finished" changes nothing if the interpreter isn't finishing, and is refused at an empty seat.
- A job starts when its interpreter isn't finishing and nobody is finishing on its channel. A relay also needs a source who can be heard, and waits again if it's given one who can't. Until then the channel is unserved as waiting, unless someone is finishing on it.
- An interpreter can't be heard in a headset, other than by their finishing relay or by a choice of their channel, if they aren't yet on their job's channel or are finishing a language other than the last declared one to have the floor. Whoever would hear them hears the floor meanwhile, even if they understand another direct channel.
- Work, tiredness, prompts and the request to pause go by the jobs, as they would with no allowance. So a channel that's finishing can hide the reason for a pause.

Listening to a channel:
- An interpreter may choose one of the meeting's channels, change that choice, or clear it. They needn't be on air, or understand the channel's language.
- While they have no job, their headset plays what that channel's listeners hear: the speaker, or an interpreter who is direct, relaying or finishing. Nobody has a job under an undeclared microphone, so choices are played then too.
- They hear what they would with no choice while the channel is unserved, while they have a job, even one that's waiting, and while they're a relay who's still hearing their finishing source.
- A choice isn't played for as long as it would make a loop, by bringing their own output back through any chain of headsets. They hear what they would with no choice. If several choices would only make a loop together, whoever joined last goes without.
- Their seat shows the choice, even while it isn't being played. Nobody has one on joining, and it lasts until they change it, clear it or leave.
- Choosing and clearing are refused at an empty seat. Otherwise, choosing a channel that the meeting doesn't have is refused, and the old choice stays. Repeating a choice, or clearing when there's none, changes nothing.

Tiredness and prompts:
- The daemon sets the length of a turn and of a rest. An interpreter is tired once they've worked a turn.
- Work is time spent with a job while someone has the floor. It adds up across short breaks, and only an unbroken rest clears it.
- Tiredness goes with the microphone, and survives leaving and joining again. So someone new at a seat inherits it until the seat has had a full rest.
- A spare interpreter is first asked to serve an unserved language, then to relieve a tired partner, and last to end a relay.
- Nobody who's tired is asked to start work, even if the meeting has to pause. They may still switch on.
- A partner is only named if, with nothing else happening, the tired interpreter could switch off as soon as that partner is on, and no channel would lose its interpreter. A partner who's passed over can still be called on air.
- Among such partners, the one who's asked is one who's on air already, or else one who can also work in the other direction, and then whoever has worked least.
- If two tired interpreters need the same partner, the one with fewer partners gets them, then the one who has worked longer, and then the first in the order of the channels. While both booths swap, a partner who suits both may get the other's channel, and the second prompt is then corrected.
- If no such partner is spare, a tired interpreter is still prompted to hand over when the others can keep every served channel going, by a relay or by changing channel. The prompt names whoever has to switch on first, if anyone does. Otherwise it names whoever would get the channel, or the other channel if its tired interpreter would move across.
- A tired interpreter at work who can't be told to hand over now is shown that relief is coming, if they would be told to once everyone who's now called on air had switched on, in the order that they joined. Someone who's asked to take over doesn't count as called. Otherwise they're shown "no relief".
- Switching off when told to, with the partner on, never leaves a channel without a job or puts someone tired to work, though the job may have to wait. So a tired interpreter who's on air with no job can hold up a handover to a relay, until they switch off or have rested, but no other.
- Rules 3 and 5 come first, so a partner who switches on may be given another channel, and the prompts then change.
