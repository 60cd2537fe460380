// Chooses the reliefs for one interpreter's rest, and the plan that they're part of.
import ./bookings { Booking }
import ./chains { Chain, Link }
import ./changing { can_stay, changing_places }
import ./names { Name }
import ./planning { can_be_wanted, plan_around, plan_with }
import ./plans { Plan, Speech, is_chain_for, is_plan_for }
import ./promises { gives_rest, is_in_the_way, spares }
import ./routes { Route, are_left_by, tires, while_resting }

// One rest that has to be covered. Each list but the last has an item for each participant.
data Gap {
  resting: Name,
  is_relieved: List<Bool>,  // The listener's usual chain tires the one who rests.
  reliefs: List<Chain?>,    // Each is a shortest one, found when its route was traced alone.
  links: List<Link>,        // These can still be worked during the rest.
}

// Returns none if no plan lets this person rest. The routes are the speaker's, each traced alone.
pub fn plan_for_rest(
  booking: Booking,
  links: [Link],
  speech: Speech,
  alone: [Route],
  usual: Plan,
  resting: Name,
) -> Plan? {
  proved require are_usable(booking, links, speech, alone), is_plan_for(usual, links, speech)
  claim (result is not none) == can_relieve(booking, links, speech, resting)
  claim if result is some(plan) {
    is_plan_for(plan, links, speech)
      and gives_rest(booking, plan, resting)
      and moves_few(booking, usual, resting, plan)
  }

  gap = Gap {
    resting,
    is_relieved: usual.map(chain => tires(booking, chain, resting)),
    reliefs: List.filled_by(
      usual.size,
      at => traced_relief(booking, alone[at], usual[at], resting),
    ),
    links: while_resting(booking, links, resting),
  }

  proof resting_plans(booking, links, speech, resting, gap.links)
  prove can_stay(usual, gap.is_relieved, gap.links, speech)
  prove can_be_wanted(gap.reliefs, gap.links, speech)

  // The first search that succeeds chooses the reliefs that are printed, so their order matters.
  // The last keeps the traced reliefs if they fit together, and otherwise takes any plan. It's the
  // only one that's sure to find a plan if there is one.
  found = moving_nobody_else(gap, speech, alone, usual)
    else restoring_replaced_chains(booking, gap, speech, alone)
    else plan_around(gap.reliefs, gap.links, speech)
  changing_places(usual, try found, gap.is_relieved, gap.links, speech)
}

// Finds the route's own relief for the interpreter, if the planned chain tires them too.
fn traced_relief(booking: Booking, route: Route, planned: [Link], resting: Name) -> Chain? {
  claim result is none
    or planned.size > 0
      and any rest in route.rests { rest.interpreter == resting and rest.relief == result }

  if not tires(booking, planned, resting) { return none }
  (try route.rests.first_where(rest => rest.interpreter == resting)).relief
}

// Prefers to leave every other listener's chain as it is, with reliefs that are still shortest
// ones. This search is here for speed. Someone spare can often take over, which saves planning for
// every other listener again.
fn moving_nobody_else(gap: Gap, speech: Speech, alone: [Route], usual: Plan) -> Plan? {
  proved require can_stay(usual, gap.is_relieved, gap.links, speech), alone.size == usual.size
  proved require can_be_wanted(gap.reliefs, gap.links, speech)
  claim if result is some(plan) { is_plan_for(plan, gap.links, speech) }

  wanted: List<Chain?> =
    List.filled_by(usual.size, at => if gap.is_relieved[at] { gap.reliefs[at] } else { usual[at] })
  plan = try plan_with(wanted, gap.links, speech)
  for at, chain in plan {
    if wanted[at] is none and alone[at].chain?.size != chain.size { return none }
  }

  plan
}

// Prefers shortest reliefs, even if others have to move. Where the usual plan replaced a route's
// shortest chain with one that tires this person, the replaced chain is a shortest relief.
fn restoring_replaced_chains(booking: Booking, gap: Gap, speech: Speech, alone: [Route]) -> Plan? {
  proved require can_be_wanted(gap.reliefs, gap.links, speech)
  proved require can_be_restored(booking, gap, speech, alone)
  claim if result is some(plan) { is_plan_for(plan, gap.links, speech) }

  wanted: List<Chain?> = List.filled_by(alone.size, at => {
    can_return = gap.is_relieved[at]
      and alone[at].chain is some(chain)
      and not tires(booking, chain, gap.resting)
    if can_return { alone[at].chain } else { gap.reliefs[at] }
  })

  // With nothing to restore, the search after this one does the same.
  if wanted == gap.reliefs { none } else { plan_with(wanted, gap.links, speech) }
}

// Where a relief is needed, the route's own chain could be worked if it spares the one who rests.
spec fn can_be_restored(booking: Booking, gap: Gap, speech: Speech, alone: [Route]) -> Bool {
  alone.size == gap.is_relieved.size == speech.audience.size and every at, route in alone {
    if gap.is_relieved[at] and route.chain is some(chain) and spares(booking, chain, gap.resting) {
      is_chain_for(chain, gap.links, speech, at)
    }
  }
}

pub spec fn can_relieve(booking: Booking, links: [Link], speech: Speech, name: Name) -> Bool {
  any plan: Plan {
    is_plan_for(plan, links, speech) and gives_rest(booking, plan, name)
  }
}

pub proof fn resting_plans(
  booking: Booking,
  links: [Link],
  speech: Speech,
  name: Name,
  remaining: [Link],
) {
  require are_left_by(booking, links, name, remaining)
  claim every plan: Plan {
    is_plan_for(plan, remaining, speech)
      == (is_plan_for(plan, links, speech) and gives_rest(booking, plan, name))
  }
}

// A chain that doesn't tire the one who rests is only replaced if it would be in the way.
pub spec fn moves_few(booking: Booking, usual: Plan, resting: Name, plan: Plan) -> Bool {
  plan.size == usual.size and every at, chain in usual {
    not spares(booking, chain, resting) or plan[at] == chain or is_in_the_way(chain, plan, at)
  }
}

// What the routes show to those who need a link could go in a plan.
pub spec fn are_usable(booking: Booking, links: [Link], speech: Speech, routes: [Route]) -> Bool {
  routes.size == speech.audience.size and every at, route in routes {
    if speech.audience[at] is not none {
      (if route.chain is some(chain) { is_chain_for(chain, links, speech, at) })
        and every rest in route.rests {
          if rest.relief is some(relief) {
            is_chain_for(relief, links, speech, at) and spares(booking, relief, rest.interpreter)
          }
        }
    }
  }
}
