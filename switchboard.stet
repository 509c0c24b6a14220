// Decides which microphone feeds each language channel of an interpreted meeting. The daemon that
// carries the sound reports each event, and then asks for the plan.

import ./language { Languages }
import ./plan { Plan }
import ./room { Event, Refusal, Room }
import ./routing { Route }

// One meeting.
pub type Switchboard { offered: Languages, room: Room, routes: List<Route> }

// Begins a meeting in an empty room. It always has English and French channels.
export fn Switchboard.new(has_indigenous_channel: Bool) -> Switchboard {
  offered = Languages { english: true, french: true, indigenous: has_indigenous_channel }
  Switchboard { offered, room: Room(), routes: [] }
}

// Records something that happened in the room. Ask for a new plan afterward.
export fn Switchboard.report(edit self, event: Event) fails Refusal {
  @room.apply(event)
  @routes = match @room.spoken {
    some(spoken) => routing.choose(@offered, spoken, @room.on_air, @routes)
    none => []
  }
}

// Returns what each channel and each interpreter should hear now. The plan is a copy, which later
// calls don't change.
export fn Switchboard.plan(self) -> Plan { plan.draw_up(@offered, @room, @routes) }
