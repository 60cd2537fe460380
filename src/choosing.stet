// Finds the fewest people to add to a team. Each is given by their position in the roster.
part proofs/choosing

import ./bookings { Booking, Interpreter }
import ./languages { Direction }
import ./listener_quotas { quotas_for_listeners }
import ./names { Name }
import ./quotas { Quota, can_be_filled, is_binding, might_fill, scarcest_first }
import ./route_quotas { RouteQuotas }
import ./teams {
  are_bookable, has_all_useful, is_bookable, more_still_work, replacement_works, works_with,
}
import ./tryouts { Tryout }

// Some team that's drawn from the proposed members and the chosen people would pass.
pub spec fn suffices(booking: Booking, chosen: [Size]) -> Bool {
  any team: List<Name> {
    is_drawn_from(booking, chosen, team) and works_with(booking, team)
  }
}

pub spec fn is_drawn_from(booking: Booking, chosen: [Size], team: [Name]) -> Bool {
  every name in team {
    booking.team.has(name) or any at in chosen {
      at < booking.interpreters.size and booking.interpreters[at].name == name
    }
  }
}

// It would be enough to add at most this many of the candidates to those who are chosen.
pub spec fn can_add(booking: Booking, chosen: [Size], candidates: [Size], size: Int) -> Bool {
  any others: List<Size> {
    others.size <= size and is_among(others, candidates) and suffices(booking, chosen + others)
  }
}

pub spec fn is_among(choice: [Size], candidates: [Size]) -> Bool {
  every at in choice { candidates.has(at) }
}

// Finds more people to add to those who are chosen already. Of the smallest choices that make the
// team pass, this gives the earliest in the roster.
pub fn fewest_to_book(tryout: Tryout, chosen: [Size], candidates: [Size]) -> List<Size>? {
  spec booking = tryout.booking
  proved require can_choose_from(booking, chosen, candidates)
  claim (result is not none) == suffices(booking, chosen + candidates)
  claim if result is some(choice) {
    is_choice(booking, chosen, candidates, choice)
      and not can_add(booking, chosen, candidates, choice.size - 1)
  }

  if passes_with(tryout, chosen) { return [] }

  // One more person never makes a team fail, so this saves trying every smaller choice.
  if not passes_with(tryout, chosen + candidates) { return none }

  useful = tryout.useful_directions()
  var for_routes = RouteQuotas(tryout)
  quotas =
    scarcest_first(for_routes.for_any_team() + quotas_for_listeners(tryout.booking, tryout.links))
  for size in 1..=candidates.size {
    // No smaller choice would do, so the first that's found books the fewest.
    invariant not can_add(booking, chosen, candidates, size - 1)

    if first_choice(tryout, useful, edit for_routes, quotas, chosen, candidates, size)
        is some(choice) {
      return choice
    }
  }

  panic("booking everyone is enough")
}

// Finds this many more people to add to those who are chosen, given that fewer won't do.
fn first_choice(
  tryout: Tryout,
  useful: Set<Direction>,
  edit for_routes: RouteQuotas,
  quotas: [Quota],
  chosen: [Size],
  candidates: [Size],
  size: Size,
) -> List<Size>? {
  spec booking = tryout.booking
  proved require can_choose_from(booking, chosen, candidates)
  proved require has_all_useful(booking, useful), identical(for_routes.booking, booking)
  proved require every quota in quotas { is_binding(booking, quota) }
  proved require not can_add(booking, chosen, candidates, size - 1)
  claim if result is some(choice) {
    choice.size == size and is_choice(booking, chosen, candidates, choice)
  } else {
    not can_add(booking, chosen, candidates, size)
  }

  claim identical(for_routes.booking, booking)
  claim terminates
  decreases size

  proof choices_fill_quotas(booking, quotas, chosen, candidates, size)
  if not might_fill(quotas, chosen, candidates, size) { return none }
  if size == 0 {
    return if passes_with(tryout, chosen) { [] } else { none }
  }

  roster = tryout.booking.interpreters
  var left = copy candidates
  while left.size >= size {
    invariant are_bookable(booking, left) and is_among(left, candidates)
    invariant identical(for_routes.booking, booking)

    // Those who have been dropped take no choice away.
    invariant if can_add(booking, chosen, candidates, size) { can_add(booking, chosen, left, size) }
    decreases left.size

    spec before = left
    first = left.remove(0)
    spec later = left
    proof fewer_still_fail(booking, chosen, candidates, first, later, size)

    // The claim that `suggest` never panics needs this.
    prove first < roster.size and every other in left { other < roster.size }

    // If this person rules out every choice, their own quotas are the likeliest to show it.
    more = for_routes.beside(roster[first]) + quotas

    // allow(deep-input): each level books another person.
    if first_choice(tryout, useful, edit for_routes, more, chosen + [first], left, size - 1)
        is some(others) {
      return [first] + others
    }

    // No choice has this person, so none has anyone whom they could replace. That's why the time
    // depends on how many sets of useful directions there are, and not on how many have each.
    left.retain(other => not covers(roster[first], roster[other], useful))
    proof covered_can_be_dropped(booking, useful, chosen, before, later, left, size)
  }

  proof too_few_are_left(booking, chosen, candidates, left, size)
  none
}

fn passes_with(tryout: Tryout, chosen: [Size]) -> Bool {
  proved require every at in chosen { at < tryout.booking.interpreters.size }
  claim result == suffices(tryout.booking, chosen)

  team = tryout.booking.team + names_at(tryout.booking, chosen)
  proof whole_team_decides(tryout.booking, chosen, team)
  tryout.passes(team)
}

pub fn names_at(booking: Booking, positions: [Size]) -> List<Name> {
  proved require every at in positions { at < booking.interpreters.size }
  claim are_names_at(booking, positions, result)

  positions.map(at => booking.interpreters[at].name)
}

fn covers(first: Interpreter, second: Interpreter, useful: Set<Direction>) -> Bool {
  claim result == can_replace(first, second, useful)

  second.directions.all(direction => first.directions.has(direction) or not useful.has(direction))
}
