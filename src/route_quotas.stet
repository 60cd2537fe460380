// Works out how many people any team would need at each end of each route. It only counts those who
// are within a relay's reach of the other end, and asks for more beside anyone who needs a relay.
part proofs/route_quotas

import ./bookings { Booking, Interpreter, Participant }
import ./chains { Chain, Goal, Link, is_chain }
import ./goals { goal_for, goals_in, is_goal_of }
import ./languages { Direction, Language }
import ./names { Name }
import ./promises {
  can_rest, is_allowed, is_offered, is_qualified, is_served, is_tiring, must_reach, spares,
}
import ./quotas { Quota, are_binding, is_binding, is_staff_of, needs_at_least, quota_among }
import ./relevance {
  chain_needs_no_detour, directions_on_the_way, has_no_detour, is_on_the_way, without_detours,
}
import ./teams { works_with }
import ./tryouts { Tryout }

// The roster's links that could be in a chain for one required route.
data Way { goal: Goal, links: List<Link> }

// A search comes back to the same people many times, so this keeps what it has worked out for them.
pub type RouteQuotas {
  pub readonly booking: Booking,
  ways: List<Way>,
  known: Map<Name, List<Quota>>,
}
  claim every way in @ways { is_always_taken(@booking, way) }
  claim every _, quotas in @known { are_binding(@booking, quotas) }

pub fn RouteQuotas.new(tryout: Tryout) -> RouteQuotas {
  claim identical(result.booking, tryout.booking)

  var ways = List<Way>()
  for goal in goals_in(tryout.booking) {
    if goal.sources.any(source => goal.targets.has(source)) { continue }
    directions = Set.of(directions_on_the_way(tryout.links, goal))
    way = Way { goal, links: tryout.links.filter(link => directions.has(link.direction)) }
    proof way_is_taken(tryout.booking, tryout.links, way)
    ways.push(way)
  }

  RouteQuotas { booking: tryout.booking, ways, known: Map() }
}

pub fn RouteQuotas.for_any_team(self) -> List<Quota> {
  claim are_binding(@booking, result)

  quotas_on(@booking, @ways, none)
}

// Someone who needs a relay counts toward the quotas above, but is no use without these colleagues.
pub fn RouteQuotas.beside(edit self, person: Interpreter) -> List<Quota> {
  claim identical(@booking, old @booking) and are_binding(@booking, result)

  if @known.get(person.name) is some(quotas) { return quotas }
  quotas = quotas_on(@booking, @ways, person)
  @known[person.name] = quotas
  quotas
}

fn quotas_on(booking: Booking, ways: [Way], person: Interpreter?) -> List<Quota> {
  proved require every way in ways { is_always_taken(booking, way) }
  claim are_binding(booking, result)

  var quotas = List<Quota>()
  for way in ways {
    invariant are_binding(booking, quotas)

    for end in End.all {
      if person is some(each) and not end.is_open_to(each, way.goal) { continue }
      if quota_at(booking, way, end, person?.name) is some(quota) { quotas.push_unique(quota) }
    }
  }

  quotas
}

// Counts everyone but the person, if one is given. Returns none if they could be a whole chain.
fn quota_at(booking: Booking, way: Way, end: End, person: Name?) -> Quota? {
  proved require is_always_taken(booking, way)
  claim if result is some(quota) { is_binding(booking, quota) }

  goal = way.goal
  own = way.links.filter(link => link.interpreter == person and end.is_met_by(link.direction, goal))
  if own.any(link => end.other().is_met_by(link.direction, goal)) { return none }

  light = own.filter(link => not booking.needs_partner(link.direction))
  usual = colleagues_at(way, end, person, own)
  during_rest = colleagues_at(way, end, person, light)
  spec resting: Name = person else "anyone"
  proof colleague_is_needed(booking, way, end, person, light, during_rest, resting)
  prove every name: Name { is_worked(booking, usual, name) } by {
    colleague_is_needed(booking, way, end, person, own, usual, name)
  }

  // One colleague will only do if they can cover the person's rest, and work through their own.
  able = Set.of(usual.map(link => link.interpreter))
  relievers = Set.of(during_rest.map(link => link.interpreter))
  needs_spare =
    usual.all(link => booking.needs_partner(link.direction) or not relievers.has(link.interpreter))
  proof colleagues_are_counted(booking, resting, usual, during_rest, able, needs_spare)
  quota_among(booking, able, 1 + Int(needs_spare))
}

// Lists other people's links that could be at this end of a chain, or next to one of the person's.
fn colleagues_at(way: Way, end: End, person: Name?, own: [Link]) -> List<Link> {
  claim are_colleagues(result, way, end, person, own)

  adjoining = own.map(link => end.other().language_of(link.direction))
  others = way.links.filter(link => link.interpreter != person)
  others.filter(
    link => end.is_met_by(link.direction, way.goal)
      or adjoining.has(end.language_of(link.direction))
  )
}

type End = start | finish

fn End.other(self) -> End {
  if self is :start { :finish } else { :start }
}

fn End.language_of(self, direction: Direction) -> Language {
  if self is :start { direction.from } else { direction.to }
}

fn End.is_met_by(self, direction: Direction, goal: Goal) -> Bool {
  if self is :start { goal.sources.has(direction.from) } else { goal.targets.has(direction.to) }
}

fn End.is_open_to(self, person: Interpreter, goal: Goal) -> Bool {
  person.directions.any(direction => @is_met_by(direction, goal))
}
