# Notes
There are no open questions. README.md explains the words that are used here.

## Rules that must always hold
The code's comments refer to these by number.

1. An interpreter never hears their own output, directly or through a relay, even while people finish, and whatever channel anyone has chosen.
2. Each language channel has exactly one source, or is reported as unserved, even while people finish.
3. When jobs are given out, a direct interpretation is always chosen over a relay when one is available. The job may have to wait.
4. Listeners get their channel's language, from someone who understands the source, and who hears it unless they're finishing. A microphone that's off is never heard.
5. No language goes without a job if the interpreters on air could cover the meeting, though the job may have to wait. The chair is asked to pause whenever a language can't be covered, and never for a wait.
6. A tired interpreter is prompted to swap, but is never cut off for being tired.
7. An interpreter who's finishing is heard on the channel that they were on, and on no other, until it ends in one of the four ways below.
8. Finishing only delays, and lasts two allowances at most. Jobs, work, prompts and the request to pause are always as they would be with no allowance, and so is the whole plan whenever nobody is finishing.
9. Choices of channel affect only the headsets of interpreters who have a choice and no job. All else is as it would be if nobody had chosen.
10. With an allowance, an interpreter who stays on air is never taken off a channel, while someone has the floor, without time to finish. The one exception is a relay who keeps their job when their source switches off. If the new source is still finishing an earlier language, the relay's channel waits too, and misses the end of their sentence. That can only happen within two allowances of a change of language.
11. A partner is only named if, with nothing else happening, the tired interpreter could switch off as soon as that partner is on, and no channel would be left without a job. That includes a channel that's only served once the partner is on. If the prompt still stands with the partner on, switching off also puts nobody tired to work. The new job may have to wait.

## Other rules
The floor:
- When several microphones are on, the latest to be switched on has the floor, which lets the chair interrupt. When it's switched off, the floor goes back to the latest that's still on. So a forgotten microphone holds people up: it gets the floor between speakers, and that time counts as work.
- In a silence the interpreters keep their jobs, and the last speaker's own channel is unserved. That alone doesn't ask for a pause, but a language that lost its interpreter goes on asking until it's covered or someone speaks a language that can be.
- If the microphone that has the floor hasn't declared a language, nobody has a job, every channel that nobody is finishing on is unserved, and the chair is asked to pause, since guessing could put the wrong language on a channel.
- An undeclared microphone only suspends the jobs. Once it's off or has declared, the meeting goes on from the last declared language, with the interpreters in their places and any pause still asked for. The time in between isn't work, so it counts toward a rest.
- A meeting has one Indigenous language at most, and the library doesn't need to know which. It may be spoken and interpreted in a meeting that has no channel for it.
- A microphone can't be the floor's and an interpreter's at once. To change an interpreter's languages, they leave and join again.

Giving out the jobs:
- Anyone on air counts as available, even when they're tired and have no job, and nothing asks them to switch off.
- A direct interpretation is available if its interpreter is on air, and isn't the only one who can feed the other channel. If only they understand the speaker, one channel is direct and the other is relayed from it.
- A relay never goes through a language that has no channel. If only such a relay could cover a language, the chair is asked to pause.
- Among the ways to serve as many channels with as few relays, the one that's used puts back to work the fewest people who had stopped and are still tired. That comes before the other ties.
- If only one of two channels can be served directly, and the rules above don't say which, it's the one whose interpreter can carry on, and then the first of English, French and the Indigenous language.
- While the language stays the same, a direct interpreter is only moved off their channel if that serves another, ends a relay or spares someone who's tired. So switching on doesn't take a channel from a partner, and the handover happens when the outgoing interpreter switches off.
- A change of language gives out the new jobs at once. Nobody who had no job is given one that could be done by a colleague on air who had a job and would be left with none. A silence or an undeclared microphone in between makes no difference.
- Any other vacant channel goes to the free interpreter who has been on air longest.

Finishing:
- Someone whose job had started, and who stays on air, begins finishing when their language leaves the floor, or when they lose that channel's job while it has the floor. The language leaves for a silence, another language or an undeclared microphone. The job is lost by a move, or by a relay who's replaced or is left with no source. So nobody begins during a silence, or when one ends.
- They keep their channel, even against the new speaker. It's reported as finishing, which can hide the reason for a pause.
- A relay whose source begins finishing with them hears that source until the source stops finishing, for whatever reason, and has one allowance from then. Their time left includes their source's. Anyone else has one allowance. Time runs through silences, and a further change of language neither restarts nor shortens it.
- Finishing ends in four ways: the time left reaches zero; the interpreter presses "finished"; they switch off or leave; or the language that they're finishing has the floor and their job is on the same channel, whichever of those two comes last.
- That last way ends a relay's finishing even if their job must then wait for its source. Their channel waits too, and misses the end of the old sentence.
- A job starts when its interpreter isn't finishing and nobody is finishing on its channel. A relay also needs a source who can be heard, and waits again if it's given one who can't. Until then the channel is unserved as waiting, unless someone is finishing on it.
- "Finished" changes nothing if the interpreter isn't finishing.

Headsets:
- Unless finishing or a choice changes it, an interpreter who doesn't understand the speaker hears a direct interpretation that they do understand, whether or not they have a job. If there are two, it's the first in the order of the channels. Otherwise they hear the floor, even under an undeclared microphone.
- An interpreter can't be heard in a headset, other than by their finishing relay or by a choice of their channel, if they aren't yet on their job's channel or are finishing a language other than the last declared one to have the floor. Whoever would hear them hears the floor meanwhile, even if they understand another direct channel.
- An interpreter may choose one of the meeting's channels, even if they're off air or don't understand its language. While they have no job, not even one that's waiting, their headset plays what that channel's listeners hear. So someone who has just stopped can hear a relay finishing their last sentence, which is no loop.
- A choice isn't played while its channel is unserved, while its interpreter is a relay who's still hearing their finishing source, or while it would bring their own output back through any chain of headsets. If several choices would only make a loop together, whoever joined last goes without.
- Nobody has a choice on joining, and one lasts until they change it, clear it or leave. Choosing a channel that the meeting doesn't have is refused, but an empty seat is the first reason given. Clearing when there's no choice changes nothing.

Tiredness and prompts:
- Tiredness goes with the microphone, and survives leaving and joining again. So someone new at a seat inherits it until the seat has had a full rest, and someone tired who moves to another seat leaves it behind.
- A spare interpreter is first asked to serve an unserved language, then to relieve a tired partner, and last to end a relay.
- Nobody who's tired is asked to start work, even if the meeting has to pause. They may still switch on.
- A partner who's passed over under rule 11 can still be called on air. For example, Tina has all three languages, and is tired and alone on French. A partner's switching on would move her to the unserved Indigenous channel, which her switching off would lose again, so she's shown "no relief".
- Of the partners who aren't passed over, the one who has been on air longest is asked. If none is on air, it's one who can also work in the other direction, and then whoever has worked least.
- If two tired interpreters need the same partner, the one with fewer partners gets them, then the one who has worked longer, and then the first in the order of the channels. While both booths swap, a partner who suits both may get the other's channel, and the second prompt is then corrected.
- If no partner is spare, a tired interpreter is still prompted to hand over when the others can keep every served channel going, by a relay or by changing channel. The prompt names whoever has to switch on first, if anyone does. Otherwise it names whoever would get the channel, or the other channel if its tired interpreter would move across.
- Someone tired who's on air with no job can hold up a handover to a relay, since rule 3 would put them to work, until they switch off or have rested. They hold up no other.
- A tired interpreter at work who can't be told to hand over now is shown that relief is coming, if they would be told to once everyone who's now called on air had switched on, in the order that they joined. Someone who's asked to take over doesn't count as called. Otherwise they're shown "no relief".
- Rules 3 and 5 come first, so a partner who switches on may be given another channel, and the prompts then change.
