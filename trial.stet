// Tries out the interpreters' buttons before anyone is asked to press them. A trial routes as
// `Switchboard.report` does, and changes nothing in the meeting.

import ./language { Interpreter, Mic }
import ./relief { Booths, Swap }
import ./relief_proofs { a_spare_partner_keeps_every_channel, has_spare_partner, is_routed }
import ./routing { Route, is_recovering, route_into }

// Who would be on air, and with what routes, after the buttons that have been tried so far.
pub type Trial {
  start: Booths,
  pub readonly on_air: List<Interpreter>,
  pub readonly routes: List<Route>,
}

pub fn Trial.new(start: Booths) -> Trial {
  Trial { start, on_air: copy start.on_air, routes: copy start.routes }
}

pub fn Trial.switch_on(edit self, who: Interpreter) {
  @on_air.push_unique(who)
  @reroute()
}

fn Trial.switch_off(edit self, mic: Mic) {
  @on_air.retain(each => each.mic != mic)
  @reroute()
}

fn Trial.reroute(edit self) {
  @routes = routing.reroute(@start.offered, @start.spoken, @on_air, @routes, @start.fatigue)
}

// The worst that a swap would do.
pub type Harm =
  // A channel that has a job now, or gets one once the partner is on, would be left with none.
  | loses_a_channel
  // Someone who has stopped, and is still tired, would be put back to work.
  | recalls_the_tired
  | harmless

// Rule 11. Tries out a swap, after any `earlier` ones: the partner switches on, and the tired
// interpreter at once switches off.
pub fn try_swap(booths: Booths, swap: Swap, earlier: [Swap] = []) -> Harm {
  spec needs_no_trial = is_routed(booths, [swap.partner]) and has_spare_partner(booths, swap)
  claim if needs_no_trial and earlier.is_empty() { result is not :loses_a_channel }

  var trial = Trial(booths)
  for each in earlier {
    trial.switch_on(each.partner)
    trial.switch_off(each.tired)
  }

  trial.switch_on(swap.partner)
  spec with_partner = trial.on_air
  both_on = copy trial.routes
  trial.switch_off(swap.tired)
  after = trial.routes

  is_kept = serves_all(after, booths.routes) and serves_all(after, both_on)
  prove if needs_no_trial and earlier.is_empty() { is_kept } by {
    a_spare_partner_keeps_every_channel(booths, swap, with_partner, both_on, trial.on_air, after)
  }

  if not is_kept { return :loses_a_channel }
  is_recalled = after.any(route => is_recovering(route.mic, booths.routes, booths.fatigue))
  if is_recalled { :recalls_the_tired } else { :harmless }
}

// Rule 11, for claims, which can't tell that a call returns.
pub spec fn loses_no_channel(booths: Booths, swap: Swap) -> Bool {
  if try_swap(booths, swap) returns harm { harm is not :loses_a_channel }
}

fn serves_all(routes: [Route], earlier: [Route]) -> Bool {
  // The claims on swaps rest on this, so they wouldn't notice a slip here.
  claim result == every was in earlier {
    any route in routes { route.job.into == was.job.into }
  }

  earlier.all(route => route_into(routes, route.job.into) is not none)
}
