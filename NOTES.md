# Notes

## Open questions
- **May a relay go through a language that has no channel?** We take it that it may not, so that every job feeds a channel. In a meeting with two channels, English isn't carried into French by way of the Indigenous language, even if two interpreters on air could do that. The chair is asked to pause.
- **When the language changes, should whoever was working carry on?** We treat the new channel as vacant, so it goes to the free interpreter who has been on air longest. That's usually the same person. But a partner who has rested with their microphone on can get it with no handover, even if they've left the booth. The alternative is to put whoever was working first.
- **Should a tired interpreter who's on air with no job count as available?** We take it that they do, so rule 3 prefers them to a fresh relay. A tired colleague whom only that relay could relieve is then told that there's no relief, until the first switches off or has rested, and nothing asks them to switch off. The alternatives are a new prompt that does, or to prefer the relay.
- **When is a direct interpretation "available"?** We take it to mean that the interpreter's microphone is on, and that they aren't the only one who can feed the other channel. One person can't speak two languages at once, so if only they understand the speaker, one channel is direct and the other is relayed from it.
- **Who has the floor when several microphones are on?** A channel has one source, so we take the latest to be switched on. That lets the chair interrupt, and a forgotten microphone blocks nobody.
- **When is an interpreter tired?** The spec gives no figure, so the daemon sets the length of a turn and of a rest.
- **Can a meeting have two Indigenous languages?** The spec speaks of one, so there are three languages at most. The library doesn't need to know which the third is.

## Rules that must always hold
1. An interpreter never hears their own output, directly or through a relay.
2. Each language channel has exactly one source, or is reported as unserved.
3. A direct interpretation is always chosen over a relay when one is available.
4. Listeners get their channel's language, from someone who hears and understands the source. A microphone that's off is never heard.
5. No language goes unserved if the interpreters on air could cover the meeting, and the chair is asked to pause whenever one loses coverage.
6. A tired interpreter is prompted to swap, but is never cut off for being tired.

## Other rules
The floor:
- When the speaker switches off, the floor goes back to the latest microphone that's still on.
- If there's none, the interpreters keep their channels so that they can finish, and the speaker's own channel is unserved. That alone doesn't ask for a pause, but a language that lost its interpreter goes on asking until it's covered or someone speaks a language that can be.
- A change of language reroutes at once, without waiting for the interpreters to finish.
- A microphone keeps its declared language. If it has none, every channel is unserved and the chair is asked to pause, since guessing could put the wrong language on a channel. Interpreters still hear the speaker.
- An undeclared microphone only suspends the channels. Once it's off or has declared, the meeting goes on from the last declared language, with the interpreters in their places and any pause still asked for. The time in between isn't work.
- The Indigenous language may be spoken and interpreted in a meeting that has no channel for it.
- What an unserved channel plays is up to the daemon.

Interpreters:
- An interpreter can work from any language that they understand into any other that they speak. Anyone who can do the same job is a partner.
- Switching on doesn't take a channel from a partner. The handover happens when the outgoing interpreter switches off. A lone interpreter who switches off loses coverage at once, so the daemon shouldn't report a cough button.
- While the language stays the same, a direct interpreter is only moved off their channel if that serves another, ends a relay or spares someone who's tired. A vacant channel goes to the free interpreter who has been on air longest. One who stopped work and is still tired only gets a channel if the others would serve fewer or need a relay.
- If only one of two channels can be served directly, it's the one that gives more coverage, then the one that needs nobody tired, then the one whose interpreter can carry on, and then the first of English, French and the Indigenous language.
- An interpreter who doesn't understand the speaker hears a direct interpretation that they do understand, or else the floor. If there are two, it's the first in the order of the channels. That holds while they rest too.
- A microphone can't be the floor's and an interpreter's at once. To change an interpreter's languages, they leave and join again.

Tiredness and prompts:
- Work is time spent on a channel while someone has the floor. It adds up across short breaks, and only an unbroken rest clears it.
- Tiredness goes with the microphone, and survives leaving and joining again. So someone new at a seat inherits it until the seat has had a full rest.
- A spare interpreter is first asked to serve an unserved language, then to relieve a tired partner, and last to end a relay.
- Nobody who's tired is asked to start work, even if the meeting has to pause. They may still switch on.
- The partner who's asked is one who's on air already, or else one who can also work in the other direction, and then whoever has worked least.
- If two tired interpreters need the same partner, the one with fewer partners gets them, then the one who has worked longer, and then the first in the order of the channels. While both booths swap, a partner who suits both may get the other's channel, and the second prompt is then corrected.
- If no partner is spare, a tired interpreter is still prompted to hand over when the others can keep every served channel going, by a relay or by changing channel. The prompt names whoever has to switch on first, if anyone does. Otherwise it names whoever would get the channel, or the other channel if its tired interpreter would move across.
- Switching off when told to, with the partner on, never loses a channel or puts someone tired to work. So a tired interpreter who's on air with no job can hold up a handover to a relay, as the open question above says, but no other.
- Rules 3 and 5 come first, so a partner who switches on may be given another channel, and the prompts then change.
