// How long each interpreter has worked since their last full rest.

import ./language { Mic }

type Stint { worked: Duration = 0s, rested: Duration = 0s }

// Stints are kept by microphone, and apart from the room, so that one whose connection drops and
// comes back doesn't count as fresh.
pub type Fatigue {
  pub readonly turn: Duration,
  pub readonly rest: Duration,
  stints: Map<Mic, Stint>,
}
  claim @turn > 0s and @rest > 0s

pub fn Fatigue.new(turn: Duration, rest: Duration) -> Fatigue {
  proved require turn > 0s and rest > 0s

  Fatigue { turn, rest, stints: Map() }
}

pub fn Fatigue.worked(self, mic: Mic) -> Duration { @stints.get(mic)?.worked else 0s }

// The length of the break that someone has had since they last worked, until it's a full rest.
pub spec fn Fatigue.rested(self, mic: Mic) -> Duration { @stints.get(mic)?.rested else 0s }

pub fn Fatigue.is_tired(self, mic: Mic) -> Bool { @worked(mic) >= @turn }

// Work adds up across short breaks, and only an unbroken rest clears it.
pub spec fn counts_time(
  mic: Mic,
  is_work: Bool,
  elapsed: Duration,
  before: Fatigue,
  after: Fatigue,
) -> Bool {
  if is_work {
    after.worked(mic) == before.worked(mic) + elapsed and after.rested(mic) == 0s
  } else if before.worked(mic) == 0s or before.rested(mic) + elapsed >= before.rest {
    after.worked(mic) == 0s
  } else {
    after.worked(mic) == before.worked(mic) and after.rested(mic) == before.rested(mic) + elapsed
  }
}

// Counts `elapsed` as work for those who are `working`, and as rest for everyone else.
pub fn Fatigue.pass(edit self, elapsed: Duration, working: [Mic]) {
  proved require every i, a in working, j, b in working {
    if a == b { i == j }
  }

  claim @turn == old @turn and @rest == old @rest
  claim if elapsed == 0s { identical(self, old self) }
  claim if elapsed > 0s {
    every mic: Mic { counts_time(mic, working.has(mic), elapsed, old self, self) }
  }

  if elapsed == 0s { return }  // No work was done, so nobody's rest is interrupted.

  for _, edit stint in @stints { stint.rested += elapsed }

  spec all_rested = self
  prove every mic: Mic {
    match (old @stints).get(mic) {
      some(stint) => @stints.get(mic) == Stint { ..stint, rested: stint.rested + elapsed }
      none => not @stints.has(mic)
    }
  }

  for at, mic in working {
    invariant every each: Mic {
      if working[..at].has(each) {
        @stints.get(each) == Stint { worked: (old self).worked(each) + elapsed }
      } else {
        @stints.get(each) == all_rested.stints.get(each)
      }
    }

    @stints[mic] = Stint { worked: @worked(mic) + elapsed }
  }

  rest = @rest
  @stints.retain((_, stint) => stint.rested < rest)
}
