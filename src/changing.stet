// Works out who has to change places while a colleague rests.
import ./chains { Chain, Link }
import ./planning { plan_with }
import ./plans { Plan, Speech, is_chain_for, is_plan_for }
import ./promises { can_go_together, can_work_at_once, is_in_the_way }

// Apart from the reliefs, the plan differs from the usual one only where that would be in the way.
pub spec fn changes_little(usual: [Chain], plan: [Chain], is_relieved: [Bool]) -> Bool {
  plan.size == usual.size == is_relieved.size and every at in 0..usual.size {
    is_relieved[at] or plan[at] == usual[at] or is_in_the_way(usual[at], plan, at)
  }
}

// The chains that don't need a relief could still be worked.
pub spec fn can_stay(usual: [Chain], is_relieved: [Bool], links: [Link], speech: Speech) -> Bool {
  usual.size == is_relieved.size == speech.audience.size
    and can_work_at_once(usual)
    and every at in 0..usual.size {
      is_relieved[at] or is_chain_for(usual[at], links, speech, at)
    }
}

// Keeps the reliefs in a plan for a rest, and puts back the usual chains that can go beside them.
// The links are those that can be worked during the rest.
pub fn changing_places(
  usual: Plan,
  resting: Plan,
  is_relieved: [Bool],
  links: [Link],
  speech: Speech,
) -> Plan {
  proved require is_plan_for(resting, links, speech), can_stay(usual, is_relieved, links, speech)
  claim is_plan_for(result, links, speech) and changes_little(usual, result, is_relieved)
  claim every at in 0..usual.size {
    if is_relieved[at] { result[at] == resting[at] }
  }

  var plan = making_room(usual, resting, is_relieved)
  for listener, chain in usual {
    invariant is_plan_for(plan, links, speech) and changes_little(usual, plan, is_relieved)

    if is_relieved[listener] or plan[listener] == chain { continue }

    // This chain may only be in the way of a poor choice for another listener.
    wanted: List<Chain?> = List.filled_by(usual.size, at => if is_relieved[at] {
      plan[at]
    } else if at == listener or plan[at] == usual[at] {
      usual[at]
    } else {
      none
    })

    better = plan_with(wanted, links, speech) else continue
    plan = making_room(usual, better, is_relieved)
  }

  plan
}

// Starts from the usual plan with the reliefs put in. Any other listener gets their chain from the
// plan for the rest only if their usual one is in the way, and that may displace another in turn.
fn making_room(usual: [Chain], resting: [Chain], is_relieved: [Bool]) -> Plan {
  proved require usual.size == resting.size == is_relieved.size
  proved require can_work_at_once(usual), can_work_at_once(resting)
  claim can_work_at_once(result) and changes_little(usual, result, is_relieved)
  claim every at in 0..usual.size {
    result[at] == resting[at] or not is_relieved[at] and result[at] == usual[at]
  }

  var is_moved = copy is_relieved
  loop {
    invariant have_to_move(usual, resting, is_relieved, is_moved)
    decreases is_moved.count(each => not each)

    moved = positions_in(usual).filter(at => is_moved[at])
    displaced = positions_in(usual).filter(
      at => not is_moved[at] and moved.any(other => not go_together(usual[at], resting[other]))
    )

    prove every at in 0..usual.size { moved.has(at) == is_moved[at] }
    prove every at in 0..usual.size {
      displaced.has(at) == (not is_moved[at] and is_displaced(usual, resting, is_moved, at))
    }

    if displaced.is_empty() { break }
    spec before = is_moved
    for done, at in displaced {
      invariant is_moved.size == usual.size and every each in 0..usual.size {
        is_moved[each] == (before[each] or displaced[..done].has(each))
      }

      invariant is_moved.count(each => not each) + min(done, 1) <= before.count(each => not each)

      is_moved[at] = true
    }
  }

  plan = List.filled_by(usual.size, at => if is_moved[at] { resting[at] } else { usual[at] })
  proof mixture_works(usual, resting, is_moved, plan)
  plan
}

// The listener's usual chain can't go beside one that another listener has been moved to.
spec fn is_displaced(usual: [Chain], resting: [Chain], is_moved: [Bool], at: Int) -> Bool {
  require usual.size == resting.size == is_moved.size, 0 <= at < usual.size

  any other in 0..usual.size {
    other != at and is_moved[other] and not can_go_together(usual[at], resting[other])
  }
}

spec fn have_to_move(
  usual: [Chain],
  resting: [Chain],
  is_relieved: [Bool],
  is_moved: [Bool],
) -> Bool {
  usual.size == resting.size == is_relieved.size == is_moved.size and every at in 0..usual.size {
    if is_relieved[at] {
      is_moved[at]
    } else {
      not is_moved[at] or is_displaced(usual, resting, is_moved, at)
    }
  }
}

proof fn mixture_works(usual: [Chain], resting: [Chain], is_moved: [Bool], plan: [Chain]) {
  require usual.size == resting.size == is_moved.size == plan.size
  require can_work_at_once(usual), can_work_at_once(resting)
  require every at in 0..plan.size {
    if is_moved[at] {
      plan[at] == resting[at]
    } else {
      plan[at] == usual[at] and not is_displaced(usual, resting, is_moved, at)
    }
  }

  claim can_work_at_once(plan)
}

fn positions_in(plan: [Chain]) -> List<Size> {
  claim result.size == plan.size and every at in 0..plan.size { result[at] == at }

  List.filled_by(plan.size, at => at)
}

// True if the chains to two different listeners can be worked at once.
fn go_together(first: [Link], second: [Link]) -> Bool {
  claim result == can_go_together(first, second)

  for p, link in first {
    for q, other in second {
      if link.interpreter != other.interpreter { continue }
      if link != other { return false }
      if not link.direction.to.is_tactile() { continue }
      next = first.get(p + 1) else return false
      if second.get(q + 1)?.interpreter != next.interpreter { return false }
    }
  }

  true
}
