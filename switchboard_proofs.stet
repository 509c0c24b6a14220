// The steps of `Switchboard.report`'s proof, which apply the lemmas in finishing_proofs.stet to a
// whole meeting.

part of switchboard

// An event in the room begins and ends the right finishings. `begun` is who's finishing once
// everyone at work has been added. The meeting after the event is given field by field, since its
// claim rests on this.
proof fn finishing_follows(
  before: Switchboard,
  event: Event,
  begun: Finishing,
  room: Room,
  routes: [Route],
  after: Finishing,
) {
  spec had_floor = before.room.floor_language()
  spec was = before.finishing

  require event is not :finished(_)
    and event_rules.refusal(before.offered, before.room, event) is none
  require event_rules.follows_on_air(before.room, event, room) and routing.are_distinct(routes)
  require was.allowance == begun.allowance and begun.follows_as(room, routes, after.finishers)
  require match had_floor {
    some(language) => was.begins_as(language, before.routes, begun.finishers)
    none => begun.finishers == was.finishers
  }

  require every each in begun.finishers, source in was.finishers {
    if each.source == source.mic { was.finishers.has(each) }
  }

  claim every each in after.finishers { finishing_rules.can_finish(each, before.offered, room) }
  claim finishing_rules.ends_rightly(
    event, room, routes, was.allowance, was.finishers, after.finishers,
  )
  claim if before.plan() returns shown {
    finishing_rules.begins_rightly(
      shown, had_floor, room, routes, was.allowance, was.finishers, after.finishers,
    )
  }

  finishing_proofs.those_who_stay_can_finish(
    event, before.offered, before.room, room, routes, begun, after,
  )
  finishing_proofs.only_the_ended_stop(event, room, routes, was, begun, after)
  finishing_proofs.the_displaced_begin(
    before.plan(),
    had_floor,
    before.routes,
    room,
    routes,
    was,
    begun,
    after,
  )
}

// Rule 10 follows from who begins finishing.
proof fn the_displaced_have_time(before: Switchboard, after: Switchboard) {
  spec allowance = after.finishing.allowance

  require allowance > 0s and allowance == before.finishing.allowance

  claim if before.plan() returns shown
      and after.plan() returns next
      and begins_finishings(before, shown, after) {
    finishing_rules.cuts_nobody_off(shown, next, after.room, allowance)
  }

  finishing_proofs.nobody_is_cut_off(
    before.plan(),
    after.plan(),
    finishing_rules.language_on_floor(before.room),
    after.room,
    after.routes,
    before.finishing.finishers,
    after.finishing,
  )
}
