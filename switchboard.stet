// Decides which microphone feeds each language channel of an interpreted meeting.
