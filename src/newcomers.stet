// Describes the one more person whom a failing team would need. src/pair_needs.stet works that out
// where each pair can be judged by itself, and src/plan_needs.stet elsewhere. What they share is
// here.
import ./advice { can_be_met, is_enough, is_pairwise, needs_one_chain, nothing_less_will_do }
import ./bookings { Booking, Participant }
import ./chains { Link }
import ./fit { are_all_routes }
import ./languages { Direction, Language }
import ./names { Name }
import ./pair_needs { newcomer_for_pairs, pairs_are_enough }
import ./plan_needs { newcomer_for_plans }
import ./promises { are_all_allowed_links, serves_every_pair, team_works }
import ./routes { Route }
import ./speeches { speech_of }

// Describes someone with whom the team would pass, unless they're a participant or are declined.
pub data Newcomer {
  credentials: List<Name>,
  needs: List<Need>,
  needs_partner: Bool,  // If so, no one person is enough, but two who fit this description are.
}

// This is false if no one person would do and there's no advice for two. The only need then has no
// directions, so that nobody fits the description.
pub fn Newcomer.is_possible(self) -> Bool {
  claim result == can_be_met(self)

  @needs.all(need => not need.is_empty())
}

// The newcomer has to work in at least one of these directions.
pub type Need = List<Direction>

pub fn newcomer_for(booking: Booking, links: [Link], traced: [Route]) -> Newcomer? {
  proved require are_all_allowed_links(booking, links), are_all_routes(booking, traced)
  proved require not team_works(booking)
  claim if booking.rules.subjects.has(booking.subject) { succeeds }
  claim if succeeds {
    result is some(advice)
      and is_enough(booking, advice)
      and nothing_less_will_do(booking, advice)
      and if is_pairwise(booking) { can_be_met(advice) } else { not advice.needs_partner }
  }

  if booking.take_turns or booking.participants.all(speaker => takes_one_chain(booking, speaker)) {
    proof if serves_every_pair(booking) { pairs_are_enough(booking) }
    return newcomer_for_pairs(booking, links, traced)
  }

  newcomer_for_plans(booking, links, traced)
}

// True if a chain to any of the listeners who need one would be a plan for them all.
fn takes_one_chain(booking: Booking, speaker: Participant) -> Bool {
  claim result == needs_one_chain(booking, speaker)

  audience = speech_of(booking, speaker).audience
  first = audience.find_where(wish => wish is not none) else return true
  understood = booking.participants[first].understands
  for at in first + 1..audience.size {
    invariant every done in first + 1..at {
      if audience[done] is some(targets) { can_share_a_chain(understood, targets) }
    }

    targets = audience[at] else continue
    if targets.any(target => target.is_tactile() or not understood.has(target)) { return false }
    if understood.any(language => not targets.has(language)) { return false }
  }

  true
}

spec fn can_share_a_chain(first: [Language], second: [Language]) -> Bool {
  (every language in first { second.has(language) })
    and every language in second { first.has(language) and not language.is_tactile() }
}

pub fn unused_name(team: [Name]) -> Name {
  claim not team.has(result)

  var name = "newcomer"
  while team.has(Name(name)) {
    // It always has a visible character, as a Name must.
    invariant name.size > 0 and name[0] == 'n'

    // The name ends up longer than any member's.
    decreases team.sum(member => member.size) - name.size + 1

    name += "+"
  }

  name
}

pub spec fn is_candidate(
  links: [Link],
  sources: [Language],
  targets: [Language],
  direction: Direction,
) -> Bool {
  (sources.has(direction.from) or any link in links { link.direction.to == direction.from })
    and (targets.has(direction.to) or any link in links { link.direction.from == direction.to })
}

// The newcomer takes the message from the speaker or a colleague, and passes it to the listener or
// a colleague.
pub fn candidates(links: [Link], expressed: [Language], understood: [Language]) -> List<Direction> {
  claim every direction: Direction {
    if is_candidate(links, expressed, understood, direction) { result.has(direction) }
  }

  sources = Set.of(expressed + links.map(link => link.direction.to)).keys()
  targets = Set.of(understood + links.map(link => link.direction.from)).keys()
  prove every direction: Direction {
    if is_candidate(links, expressed, understood, direction) {
      sources.has(direction.from) and targets.has(direction.to)
    }
  }

  directions_between(sources, targets)
}

fn directions_between(sources: [Language], targets: [Language]) -> List<Direction> {
  claim every direction: Direction {
    if sources.has(direction.from) and targets.has(direction.to) { result.has(direction) }
  }

  sources.flat_map(from => targets.filter(to => to != from).map(to => Direction { from, to }))
}

// Whoever meets the first needs meets the second.
pub spec fn narrows(narrower: [Need], needs: [Need]) -> Bool {
  every need in needs {
    any other in narrower {
      every direction in other { need.has(direction) }
    }
  }
}

// Drops each need that's met by anyone who meets a narrower one.
pub fn without_implied(needs: [Need]) -> List<Need> {
  claim narrows(result, needs)
  claim every need in result { needs.has(need) }

  var kept = List<Need>()
  for need in needs.sorted_by(each => each.size) {
    is_implied = kept.any(narrower => narrower.all(direction => need.has(direction)))
    if not is_implied { kept.push(need) }
  }

  kept
}
