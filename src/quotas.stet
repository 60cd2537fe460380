// Rules out choices of people by counting them, which is far quicker than trying them as a team.
// Each person is given by their position in the roster. The quotas themselves come from
// src/route_quotas.stet and src/listener_quotas.stet.
part proofs/quotas

import ./bookings { Booking }
import ./choosing { is_among, is_drawn_from, suffices }
import ./names { Name }
import ./teams { works_with }

// At least this many have to be chosen from those who count toward it.
pub data Quota { counts: Frozen<List<Bool>>, size: Int }

pub fn Quota.has(self, person: Size) -> Bool { @counts.value.get(person) == true }

pub spec fn Quota.is_met_by(self, chosen: [Size]) -> Bool { chosen.count(at => @has(at)) >= @size }

// Every choice of people that makes the team pass meets the quota.
pub spec fn is_binding(booking: Booking, quota: Quota) -> Bool {
  opaque  // The search only has to carry this along.

  every chosen: List<Size> {
    if suffices(booking, chosen) { quota.is_met_by(chosen) }
  }
}

pub spec fn are_binding(booking: Booking, quotas: [Quota]) -> Bool {
  every quota in quotas { is_binding(booking, quota) }
}

// The staff include every member who's able.
pub spec fn is_staff_of(team: [Name], able: Set<Name>, staff: [Name]) -> Bool {
  every name in team { staff.has(name) or not able.has(name) }
}

// Any team that passes has this many of those who are able.
pub spec fn needs_at_least(booking: Booking, able: Set<Name>, people: Int) -> Bool {
  every team: List<Name> {
    every staff: List<Name> {
      if works_with(booking, team) and is_staff_of(team, able, staff) { staff.size >= people }
    }
  }
}

// Those who are proposed already count toward the people who are needed.
pub fn quota_among(booking: Booking, able: Set<Name>, people: Int) -> Quota {
  proved require people >= 0, needs_at_least(booking, able, people)
  claim is_binding(booking, result)

  quota = Quota {
    counts: Frozen.of(booking.interpreters.map(interpreter => able.has(interpreter.name))),
    size: people - booking.team.count(name => able.has(name)),
  }

  proof need_gives_quota(booking, able, people, quota)
  quota
}

// It would meet every quota to add at most this many of the candidates to those who are chosen.
pub spec fn can_be_filled(quotas: [Quota], chosen: [Size], candidates: [Size], size: Int) -> Bool {
  any others: List<Size> {
    others.size <= size and fills(quotas, chosen, candidates, others)
  }
}

pub spec fn fills(quotas: [Quota], chosen: [Size], candidates: [Size], others: [Size]) -> Bool {
  others.all_distinct(at => at)
    and is_among(others, candidates)
    and every quota in quotas { quota.is_met_by(chosen + others) }
}

pub fn scarcest_first(quotas: [Quota]) -> List<Quota> {
  quotas.sorted_by(quota => quota.counts.value.count(each => each))
}

// This is quickest if the scarcest quotas come first.
pub fn might_fill(quotas: [Quota], chosen: [Size], candidates: [Size], size: Size) -> Bool {
  claim if can_be_filled(quotas, chosen, candidates, size) { result }
  claim terminates
  decreases size

  unmet = quotas.filter(quota => chosen.count(at => quota.has(at)) < quota.size)
  scarcest = unmet.first() else return true
  if unmet.any(quota => chosen.count(at => quota.has(at)) + size < quota.size) { return false }

  var left = copy candidates
  loop {
    // Those who have been dropped take no way of filling the quotas away.
    invariant if can_be_filled(quotas, chosen, candidates, size) {
      can_be_filled(unmet, chosen, left, size)
    }

    decreases left.size

    able = left.filter(at => scarcest.has(at))
    best = able.max_by(at => unmet.count(quota => quota.has(at))) else break
    spec before = left
    left.retain(at => at != best)
    spec later = left

    // allow(deep-input): each level chooses another person.
    if might_fill(unmet, chosen + [best], left, size - 1) { return true }
    left.retain(other => not counts_wherever(unmet, best, other))
    proof lesser_can_be_dropped(unmet, chosen, best, before, later, left, size)
  }

  proof nobody_is_left(unmet, chosen, left, size)
  false
}

fn counts_wherever(quotas: [Quota], first: Size, second: Size) -> Bool {
  quotas.all(quota => quota.has(first) or not quota.has(second))
}
