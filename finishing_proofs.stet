// Lemmas that take `Switchboard.report` from what each step of finishing does to what the rules
// ask. In them, `begun` is who's finishing once the event's new finishers have been added.

import ./event_rules { follows_on_air }
import ./finishing { Finishing, are_routes_for, finisher_for }
import ./finishing_rules { begins_rightly, ends_rightly, is_able, is_finishing, is_new }
import ./language { Language, Languages }
import ./plan { Plan }
import ./room { Event, Room }
import ./routing { Route, route_into }

// The jobs that have started are the ones that the plan showed on the channels.
pub proof fn the_started_begin(
  shown: Plan,
  language: Language,
  routes: [Route],
  before: Finishing,
  begun: Finishing,
) {
  require are_routes_for(language, routes)
  require before.begins_as(language, routes, begun.finishers)

  spec is_shown = shown.shows_started(routes, before)
    and finishing_rules.plays_each_finisher(shown, before.finishers)
  claim if is_shown {
    begins_rightly(shown, language, before.allowance, before.finishers, begun.finishers)
  }

  prove every route in routes { route_into(routes, route.job.into) == route }
  prove every route in routes {
    if is_shown and before.has_started(route, routes) {
      is_new(
        finisher_for(route, language, routes, before.allowance),
        shown,
        language,
        before.allowance,
      )
    }
  }
}

pub proof fn those_who_stay_are_able(
  event: Event,
  offered: Languages,
  old_room: Room,
  room: Room,
  routes: [Route],
  begun: Finishing,
  after: Finishing,
) {
  require follows_on_air(old_room, event, room) and event_rules.refusal(old_room, event) is none
  require every each in begun.finishers { is_able(each, offered, old_room) }
  require begun.follows_as(room, routes, after.finishers)

  claim every each in after.finishers { is_able(each, offered, room) }
  claim every each in begun.finishers {
    room.on_air.any(who => who.mic == each.mic)
      == not (event is :interpreter_off(mic) | :left(mic) and mic == each.mic)
  }
}

// Nobody who has just begun is stopped, and anyone else only in one of the rule's ways.
pub proof fn only_the_ended_stop(
  event: Event,
  room: Room,
  routes: [Route],
  before: Finishing,
  begun: Finishing,
  after: Finishing,
) {
  require event is not :finished(_) and routing.are_distinct(routes)
  require before.allowance == begun.allowance and begun.follows_as(room, routes, after.finishers)
  require every each in before.finishers { begun.finishers.has(each) }
  require every each in begun.finishers {
    room.on_air.any(who => who.mic == each.mic)
      == not (event is :interpreter_off(mic) | :left(mic) and mic == each.mic)
  }

  require every each in begun.finishers {
    before.finishers.has(each)
      or (room.floor_language() != each.language and event is not :interpreter_off(_) | :left(_))
  }

  require every each in begun.finishers, source in before.finishers {
    if each.source == source.mic { before.finishers.has(each) }
  }

  claim ends_rightly(event, room, routes, before.allowance, before.finishers, after.finishers)
  claim every each in begun.finishers { before.finishers.has(each) or after.finishers.has(each) }
  claim every each in after.finishers {
    is_finishing(before.finishers, each.mic) or begun.finishers.has(each)
  }
}
