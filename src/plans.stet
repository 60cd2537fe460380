// Says when the chains from one speaker can all be worked at the same time.
import ./bookings { Languages, RelayLength }
import ./chains { Chain, Goal, Link, is_chain }
import ./languages { Language }
import ./names { Name }
import ./promises { can_work_at_once }

// A plan has a chain for each participant, in the booking's order. It's empty for those who need no
// link, or whom the speaker doesn't have to reach.
pub type Plan = List<Chain>

// What a plan has to do.
pub data Speech {
  sources: List<Language>,
  audience: List<Languages?>,  // What each participant understands, or none if they need no link.
  max_links: RelayLength,
}
  where every wish in audience {
    if wish is some(targets) {
      every target in targets { not sources.has(target) }
    }
  }

pub spec fn is_plan_for(plan: [Chain], links: [Link], speech: Speech) -> Bool {
  plan.size == speech.audience.size
    and can_work_at_once(plan)
    and every listener, chain in plan { is_chain_for(chain, links, speech, listener) }
}

pub spec fn is_solvable(links: [Link], speech: Speech) -> Bool {
  any plan: Plan { is_plan_for(plan, links, speech) }
}

pub spec fn uses_only(plan: [Chain], links: [Link]) -> Bool {
  every chain in plan {
    every link in chain { links.has(link) }
  }
}

pub spec fn is_chain_for(chain: [Link], links: [Link], speech: Speech, listener: Int) -> Bool {
  some(some(targets)) = speech.audience.get(listener) else return chain.size == 0
  goal = Goal { sources: speech.sources, targets, max_links: speech.max_links }
  chain.size > 0 and is_chain(chain, links, goal)
}

// Whom a link is worked for.
type Receiver = anyone | listener(Size) | colleague(Name)

// True if each interpreter has one direction, and works into at most one person's hands.
pub fn is_simultaneous(plan: [Chain]) -> Bool {
  claim result == can_work_at_once(plan)

  var duties = Map<Name, (Link, Receiver)>()
  for listener, chain in plan {
    for at, link in chain {
      invariant are_duties_so_far(duties, plan, listener, at)

      duty = (link, receiver_of(chain, at, listener))
      if duties.get_or_insert(link.interpreter, duty) != duty { return false }
    }
  }

  true
}

fn receiver_of(chain: [Link], at: Size, listener: Size) -> Receiver {
  require at < chain.size

  if not chain[at].direction.to.is_tactile() { return :anyone }
  if chain.get(at + 1) is some(next) { :colleague(next.interpreter) } else { :listener(listener) }
}

// The map has just what the links before this position ask of their interpreters.
spec fn are_duties_so_far(
  duties: Map<Name, (Link, Receiver)>,
  plan: [Chain],
  listener: Int,
  at: Int,
) -> Bool {
  (every i in 0..plan.size {
    every p in 0..plan[i].size {
      if i < listener or i == listener and p < at {
        duties.get(plan[i][p].interpreter) is some(duty) and is_duty(duty, plan, i, p)
      }
    }
  })
    and every name, duty in duties {
      any i in 0..plan.size {
        any p in 0..plan[i].size { plan[i][p].interpreter == name and is_duty(duty, plan, i, p) }
      }
    }
}

spec fn is_duty(duty: (Link, Receiver), plan: [Chain], i: Int, p: Int) -> Bool {
  require 0 <= i < plan.size, 0 <= p < plan[i].size

  is_tactile = plan[i][p].direction.to.modality is :tactile
  duty.0 == plan[i][p] and match duty.1 {
    :anyone => not is_tactile
    :listener(listener) => is_tactile and p + 1 == plan[i].size and listener == i
    :colleague(name) => is_tactile and p + 1 < plan[i].size and name == plan[i][p + 1].interpreter
  }
}
