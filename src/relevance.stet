// Picks out the directions that could matter at an appointment. Most of a roster's usually can't.
part proofs/relevance

import ./bookings { Booking, Participant, RelayLength }
import ./chains { Chain, Goal, Link, is_chain, reaches }
import ./drafts { Distances, are_settled, distances_from, is_within }
import ./goals { goal_for }
import ./languages { Direction }
import ./names { Name }
import ./promises { can_work_at_once, gives_rest, is_plan, is_qualified, must_reach, spares }

// With the links' help, someone who works this direction could carry the message all the way.
pub spec fn is_within_reach(direction: Direction, links: [Link], goal: Goal) -> Bool {
  any walk: Chain {
    any at in 0..walk.size {
      walk[at].direction == direction and is_walk_around(walk, at, links, goal)
    }
  }
}

// The walk meets the goal, and is made of the links everywhere but at this position.
pub spec fn is_walk_around(walk: [Link], at: Int, links: [Link], goal: Goal) -> Bool {
  reaches(walk, goal)
    and walk.size <= goal.max_links
    and every other in 0..walk.size { other == at or links.has(walk[other]) }
}

// Leaves out the directions that are too far from the speaker and the listener.
pub fn within_reach(directions: [Direction], links: [Link], goal: Goal) -> List<Direction> {
  claim every direction in directions {
    if is_within_reach(direction, links, goal) { result.has(direction) }
  }

  limit = RelayLength.of(goal.max_links) else return []
  backward = links.map(link => reversed(link))
  before = distances_from(goal.sources, links, limit)
  after = distances_from(goal.targets, backward, limit)
  prove every direction in directions {
    if is_within_reach(direction, links, goal) { is_near(direction, before, after, limit) }
  } by {
    within_reach_is_near(direction, links, backward, goal, before, after)
  }

  directions.filter(direction => is_near(direction, before, after, limit))
}

fn is_near(direction: Direction, before: Distances, after: Distances, limit: Int) -> Bool {
  links_before = before.get(direction.from) else return false
  links_after = after.get(direction.to) else return false
  i128(links_before) + i128(links_after) < i128(limit)
}

fn reversed(link: Link) -> Link {
  Link { ..link, direction: Direction { from: link.direction.to, to: link.direction.from } }
}

// A chain could begin after such a link, or end before it. That isn't so if it leaves a tactile
// target, since the link before may be passing the message on to several listeners.
pub fn is_detour(link: Link, goal: Goal) -> Bool {
  goal.sources.has(link.direction.to)
    or goal.targets.has(link.direction.from) and not link.direction.from.is_tactile()
}

pub spec fn has_no_detour(chain: [Link], goal: Goal) -> Bool {
  every link in chain { not is_detour(link, goal) }
}

// Lists the directions that a chain could have, if it has no detour.
pub fn directions_on_the_way(links: [Link], goal: Goal) -> List<Direction> {
  claim every direction: Direction {
    if is_on_the_way(direction, links, goal) { result.has(direction) }
  }

  onward = links.filter(link => not is_detour(link, goal))
  proof on_the_way_is_within_reach(links, onward, goal)
  within_reach(onward.map(link => link.direction), onward, goal)
}

pub spec fn is_on_the_way(direction: Direction, links: [Link], goal: Goal) -> Bool {
  any chain: Chain {
    is_chain(chain, links, goal)
      and has_no_detour(chain, goal)
      and any link in chain { link.direction == direction }
  }
}

// A team that works would still work with just its links of this kind.
pub spec fn may_be_needed(booking: Booking, link: Link) -> Bool {
  any speaker in booking.participants {
    any listener in booking.participants {
      must_reach(booking, speaker, listener) and any chain: Chain {
        is_qualified(booking, speaker, listener, chain)
          and has_no_detour(chain, goal_for(booking, speaker, listener))
          and chain.has(link)
      }
    }
  }
}
