# Notes

## Open questions
- **When is a direct interpretation "available"?** We take it to mean that the interpreter's microphone is on, and that they aren't the only one who can feed the other channel. One person can't speak two languages at once, so if only they understand the speaker, one channel is direct and the other is relayed from it.
- **Who has the floor when several microphones are on?** A channel has one source, so we take the latest to be switched on. That lets the chair interrupt, and a forgotten microphone blocks nobody.
- **When is an interpreter tired?** The spec gives no figure, so the daemon sets the length of a turn and of a rest.
- **Can a meeting have two Indigenous languages?** The spec speaks of one, so there are three languages at most. The library doesn't need to know which the third is.

## Rules that must always hold
1. An interpreter never hears their own output, directly or through a relay.
2. Each language channel has exactly one source, or is reported as unserved.
3. A direct interpretation is always chosen over a relay when one is available.
4. Listeners get their channel's language, from someone who hears and understands the source. A microphone that's off is never heard.
5. No language goes unserved if the interpreters on air could cover the meeting, and the chair is asked to pause whenever one loses coverage.
6. A tired interpreter is prompted to swap, but is never cut off for being tired.
