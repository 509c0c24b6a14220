# Interpreted Meeting Switchboard
A library for a C audio daemon, which decides which microphone feeds each language channel. See SPEC.md.
