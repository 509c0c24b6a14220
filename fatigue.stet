// How long each interpreter has worked since their last full rest.

import ./language { Mic }

type Stint { worked: Duration = 0s, rested: Duration = 0s }

// Stints are kept by microphone, and apart from the room, so that one whose connection drops and
// comes back doesn't count as fresh.
pub type Fatigue { turn: Duration, rest: Duration, stints: Map<Mic, Stint> }

pub fn Fatigue.new(turn: Duration, rest: Duration) -> Fatigue {
  Fatigue { turn, rest, stints: Map() }
}

pub fn Fatigue.worked(self, mic: Mic) -> Duration { @stints.get(mic)?.worked else 0s }

pub fn Fatigue.is_tired(self, mic: Mic) -> Bool { @worked(mic) >= @turn }

// Counts `elapsed` as work for those who are `working`, and as rest for everyone else.
pub fn Fatigue.pass(edit self, elapsed: Duration, working: [Mic]) {
  if elapsed == 0s { return }  // No work was done, so nobody's rest is interrupted.

  for _, edit stint in @stints { stint.rested += elapsed }
  for mic in working { @stints[mic] = Stint { worked: @worked(mic) + elapsed } }

  rest = @rest
  @stints.retain((_, stint) => stint.rested < rest)
}
