// Works out who has to change places while a colleague rests.
import ./chains { Chain, Link }
import ./planning { plan_with }
import ./plans { Plan, Speech }

// Keeps the reliefs in a plan for a rest, and puts back the usual chains that can go beside them.
// The links are those that can be worked during the rest.
pub fn changing_places(
  usual: Plan,
  resting: Plan,
  is_relieved: [Bool],
  links: [Link],
  speech: Speech,
) -> Plan {
  var plan = making_room(usual, resting, is_relieved)
  for listener, chain in usual {
    if is_relieved[listener] or plan[listener] == chain { continue }

    // This chain may only be in the way of a poor choice for another listener.
    wanted: List<Chain?> = List.filled_by(usual.size, at => if is_relieved[at] {
      plan[at]
    } else if at == listener or plan[at] == usual[at] {
      usual[at]
    } else {
      none
    })

    better = plan_with(wanted, links, speech) else continue
    plan = making_room(usual, better, is_relieved)
  }

  plan
}

// Starts from the usual plan with the reliefs put in. Any other listener gets their chain from the
// plan for the rest only if their usual one is in the way, and that may displace another in turn.
fn making_room(usual: [Chain], resting: [Chain], is_relieved: [Bool]) -> Plan {
  var is_moved = copy is_relieved
  loop {
    moved = positions_in(usual).filter(at => is_moved[at])
    displaced = positions_in(usual).filter(
      at => not is_moved[at] and moved.any(other => not go_together(usual[at], resting[other]))
    )

    if displaced.is_empty() { break }
    for at in displaced { is_moved[at] = true }
  }

  List.filled_by(usual.size, at => if is_moved[at] { resting[at] } else { usual[at] })
}

fn positions_in(plan: [Chain]) -> List<Size> { List.filled_by(plan.size, at => at) }

// True if the chains to two different listeners can be worked at once.
fn go_together(first: [Link], second: [Link]) -> Bool {
  for p, link in first {
    for q, other in second {
      if link.interpreter != other.interpreter { continue }
      if link != other { return false }
      if not link.direction.to.is_tactile() { continue }
      next = first.get(p + 1) else return false
      if second.get(q + 1)?.interpreter != next.interpreter { return false }
    }
  }

  true
}
