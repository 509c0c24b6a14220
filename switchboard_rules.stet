// The terms of switchboard.stet's claims that look at a whole meeting. Each puts the rules of
// another file to the meeting's own fields.

part of switchboard

// Whether the room and the choices of channel are exactly as an accepted event should leave them.
spec fn is_recorded(before: Switchboard, event: Event, after: Switchboard) -> Bool {
  event_rules.follows_speakers(before.room, event, after.room)
    and event_rules.follows_declarations(before.room, event, after.room)
    and event_rules.follows_language(before.room, after.room)
    and event_rules.follows_seats(before.room, event, after.room)
    and event_rules.follows_on_air(before.room, event, after.room)
    and event_rules.follows_choices(before.choices, event, after.choices)
}

// Whether an event began just the finishings that it should. The plan before it was `shown`.
spec fn begins_finishings(before: Switchboard, shown: Plan, after: Switchboard) -> Bool {
  finishing_rules.begins_rightly(
    shown,
    finishing_rules.language_on_floor(before.room),
    after.room,
    after.routes,
    before.finishing.allowance,
    before.finishing.finishers,
    after.finishing.finishers,
  )
}

// Whether an event ended just the finishings that it should.
spec fn ends_finishings(before: Switchboard, event: Event, after: Switchboard) -> Bool {
  finishing_rules.ends_rightly(
    event, after.room, after.routes, before.finishing.allowance, before.finishing.finishers,
    after.finishing.finishers,
  )
}

// Whether a plan shows the room, the jobs and the finishers that `report` and `pass_time` go by.
spec fn shows_the_meeting(plan: Plan, board: Switchboard) -> Bool {
  routes = board.live_routes()
  finishers = board.finishing.finishers
  rules.shows_the_room(plan, board.room)
    and finishing_rules.plays_each_finisher(plan, finishers)
    and finishing_rules.shows_each_finisher(plan, finishers, board.finishing.allowance)
    and finishing_proofs.shows_started(plan, routes, board.finishing)
    and (every seat in plan.seats { seat.job == routing.route_of(routes, seat.mic)?.job })
    and every route in routes {
      any seat in plan.seats { seat.mic == route.mic and seat.job == route.job }
    }
}

spec fn differ_only_in_choices(a: Switchboard, b: Switchboard) -> Bool {
  identical(
    (a.offered, a.room, a.routes, a.fatigue, a.finishing),
    (b.offered, b.room, b.routes, b.fatigue, b.finishing),
  )
}
