// Why no direction that matters is left out: a walk's links are near both of its ends, and any
// chain or plan still works with its detours cut off.
part of relevance

proof fn start_is_near(
  walk: [Link],
  at: Int,
  links: [Link],
  goal: Goal,
  before: Distances,
  p: Int,
) {
  require 0 <= p <= at < walk.size, is_walk_around(walk, at, links, goal)
  require are_settled(before, goal.sources, links, goal.max_links)
  claim is_within(before, walk[p].direction.from, p)
  decreases p

  if p > 0 { start_is_near(walk, at, links, goal, before, p - 1) }
}

spec fn are_reversed(links: [Link], backward: [Link]) -> Bool {
  every link in links {
    any other in backward {
      other.direction.from == link.direction.to and other.direction.to == link.direction.from
    }
  }
}

proof fn end_is_near(
  walk: [Link],
  at: Int,
  links: [Link],
  backward: [Link],
  goal: Goal,
  after: Distances,
  p: Int,
) {
  require 0 <= at <= p < walk.size, is_walk_around(walk, at, links, goal)
  require are_reversed(links, backward), are_settled(after, goal.targets, backward, goal.max_links)
  claim is_within(after, walk[p].direction.to, walk.size - 1 - p)
  decreases walk.size - p

  if p + 1 < walk.size { end_is_near(walk, at, links, backward, goal, after, p + 1) }
}

proof fn within_reach_is_near(
  direction: Direction,
  links: [Link],
  backward: [Link],
  goal: Goal,
  before: Distances,
  after: Distances,
) {
  require is_within_reach(direction, links, goal), are_reversed(links, backward)
  require are_settled(before, goal.sources, links, goal.max_links)
  require are_settled(after, goal.targets, backward, goal.max_links)
  claim is_near(direction, before, after, goal.max_links)

  prove every walk: Chain {
    every at in 0..walk.size {
      if is_walk_around(walk, at, links, goal) {
        is_near(walk[at].direction, before, after, goal.max_links)
      }
    }
  } by {
    start_is_near(walk, at, links, goal, before, at)
    end_is_near(walk, at, links, backward, goal, after, at)
  }
}

proof fn on_the_way_is_within_reach(links: [Link], onward: [Link], goal: Goal) {
  require every link in links { is_detour(link, goal) or onward.has(link) }
  claim every direction: Direction {
    if is_on_the_way(direction, links, goal) {
      is_within_reach(direction, onward, goal)
        and any link in onward { link.direction == direction }
    }
  }

  prove every chain: Chain {
    every at in 0..chain.size {
      if is_chain(chain, links, goal) and has_no_detour(chain, goal) {
        is_walk_around(chain, at, onward, goal) and onward.has(chain[at])
      }
    }
  }
}

// The piece of a chain that has no detour runs from its start to its end.
spec fn end_of(chain: [Link], goal: Goal) -> Int {
  claim 0 <= result <= chain.size

  chain.find_where(
    link => goal.targets.has(link.direction.from) and link.direction.from.modality is not :tactile
  ) else chain.size
}

spec fn start_of(chain: [Link], goal: Goal) -> Int {
  claim 0 <= result <= end_of(chain, goal)

  last = chain[..end_of(chain, goal)].find_last_where(link => goal.sources.has(link.direction.to))
    else return 0
  last + 1
}

pub spec fn without_detours(chain: [Link], goal: Goal) -> [Link] {
  chain[start_of(chain, goal)..end_of(chain, goal)]
}

// The piece lies at this position in the chain, and each tactile link in it keeps its receiver.
spec fn is_piece_at(piece: [Link], chain: [Link], start: Int) -> Bool {
  0 <= start and start + piece.size <= chain.size and every p in 0..piece.size {
    piece[p] == chain[start + p]
      and if piece[p].direction.to.modality is :tactile and p + 1 == piece.size {
        start + p + 1 == chain.size
      }
  }
}

pub proof fn chain_needs_no_detour(
  booking: Booking,
  speaker: Participant,
  listener: Participant,
  chain: Chain,
) {
  require is_qualified(booking, speaker, listener, chain)

  spec goal = goal_for(booking, speaker, listener)
  spec short = without_detours(chain, goal)
  claim is_qualified(booking, speaker, listener, short), has_no_detour(short, goal)
  claim is_piece_at(short, chain, start_of(chain, goal))
  claim every name: Name {
    if spares(booking, chain, name) { spares(booking, short, name) }
  }
}

proof fn pieces_work_at_once(plan: [Chain], pieces: [Chain], starts: [Int]) {
  require can_work_at_once(plan), pieces.size == plan.size == starts.size
  require every i in 0..plan.size { is_piece_at(pieces[i], plan[i], starts[i]) }
  claim can_work_at_once(pieces)
}

pub spec fn has_no_detours(booking: Booking, speaker: Participant, plan: [Chain]) -> Bool {
  plan.size == booking.participants.size and every at, listener in booking.participants {
    has_no_detour(plan[at], goal_for(booking, speaker, listener))
  }
}

// The other plan has no detours, and rests everyone whom the first does.
pub spec fn is_shortened(
  booking: Booking,
  speaker: Participant,
  plan: [Chain],
  other: [Chain],
) -> Bool {
  is_plan(booking, speaker, other)
    and has_no_detours(booking, speaker, other)
    and every name: Name {
      if gives_rest(booking, plan, name) { gives_rest(booking, other, name) }
    }
}

pub proof fn plan_needs_no_detour(booking: Booking, speaker: Participant, plan: List<Chain>) {
  require is_plan(booking, speaker, plan)
  claim any other: List<Chain> { is_shortened(booking, speaker, plan, other) }

  people = booking.participants
  starts =
    range_list(0, plan.size).map(i => start_of(plan[i], goal_for(booking, speaker, people[i])))
  other: List<Chain> = range_list(0, plan.size)
    .map(i => without_detours(plan[i], goal_for(booking, speaker, people[i])))
  prove every i in 0..plan.size {
    is_piece_at(other[i], plan[i], starts[i])
      and has_no_detour(other[i], goal_for(booking, speaker, people[i]))
      and if must_reach(booking, speaker, people[i]) {
        is_qualified(booking, speaker, people[i], other[i])
      }
  } by {
    if must_reach(booking, speaker, people[i]) {
      chain_needs_no_detour(booking, speaker, people[i], plan[i])
    }
  }

  pieces_work_at_once(plan, other, starts)
  prove is_shortened(booking, speaker, plan, other)
}
