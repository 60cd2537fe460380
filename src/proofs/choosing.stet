// Why the search never misses a choice, though it skips those whom an earlier person could replace.
part of choosing

pub spec fn are_names_at(booking: Booking, positions: [Size], names: [Name]) -> Bool {
  names.size == positions.size and every i, at in positions {
    at < booking.interpreters.size and names[i] == booking.interpreters[at].name
  }
}

spec fn can_replace(first: Interpreter, second: Interpreter, useful: Set<Direction>) -> Bool {
  every direction in second.directions {
    first.directions.has(direction) or not useful.has(direction)
  }
}

pub spec fn can_choose_from(booking: Booking, chosen: [Size], candidates: [Size]) -> Bool {
  booking.interpreters.all_distinct(interpreter => interpreter.name)
    and are_bookable(booking, candidates)
    and every at in chosen { at < booking.interpreters.size and not candidates.has(at) }
}

pub spec fn is_choice(
  booking: Booking,
  chosen: [Size],
  candidates: [Size],
  choice: [Size],
) -> Bool {
  is_among(choice, candidates)
    and are_bookable(booking, choice)
    and suffices(booking, chosen + choice)
}

pub proof fn whole_team_decides(booking: Booking, chosen: [Size], whole: List<Name>) {
  require every at in chosen { at < booking.interpreters.size }
  require whole == booking.team + chosen.map(at => booking.interpreters[at].name)
  claim works_with(booking, whole) == suffices(booking, chosen)

  prove every team: List<Name> {
    if is_drawn_from(booking, chosen, team) and works_with(booking, team) {
      works_with(booking, whole)
    }
  } by {
    more_still_work(booking, team, whole)
  }
}

pub proof fn more_suffice(booking: Booking, fewer: [Size], more: [Size]) {
  require is_among(fewer, more)
  claim if suffices(booking, fewer) { suffices(booking, more) }
}

proof fn more_meet_quota(quota: Quota, fewer: [Size], more: [Size]) {
  require fewer.all_distinct(at => at), is_among(fewer, more), quota.is_met_by(fewer)
  claim quota.is_met_by(more)

  counted = fewer.filter(at => quota.has(at))
  pigeonhole(counted, at => at, more.filter(at => quota.has(at)))
}

proof fn choices_fill_quotas(
  booking: Booking,
  quotas: [Quota],
  chosen: [Size],
  candidates: [Size],
  size: Int,
) {
  require can_choose_from(booking, chosen, candidates),
    every quota in quotas { is_binding(booking, quota) }
  claim if can_add(booking, chosen, candidates, size) {
    can_be_filled(quotas, chosen, candidates, size)
  }

  prove every others: List<Size> {
    if others.size <= size and is_among(others, candidates) and suffices(booking, chosen + others) {
      can_be_filled(quotas, chosen, candidates, size)
    }
  } by {
    // The same people are taken with nobody twice.
    added = candidates.filter(at => others.has(at))
    pigeonhole(added, at => at, others)
    once: List<Size> = added
    everyone: List<Size> =
      range_list(0, booking.interpreters.size).filter(at => (chosen + once).has(at))
    prove every at in chosen + others { at < booking.interpreters.size and (chosen + once).has(at) }
    prove every at in chosen + others { everyone.has(at) } by {
      prove range_list(0, booking.interpreters.size)[at] == at
    }

    prove everyone.all_distinct(at => at)
    more_suffice(booking, chosen + others, everyone)
    prove every quota in quotas { quota.is_met_by(chosen + once) } by {
      more_meet_quota(quota, everyone, chosen + once)
    }
  }
}

proof fn fewer_still_fail(
  booking: Booking,
  chosen: [Size],
  candidates: [Size],
  first: Size,
  later: List<Size>,
  size: Int,
) {
  require candidates.has(first), is_among(later, candidates), size <= later.size + 1
  require not can_add(booking, chosen, candidates, size - 1)
  claim not can_add(booking, chosen + [first], later, size - 2)

  prove every others: List<Size> {
    if others.size <= size - 2 and is_among(others, later) {
      not suffices(booking, chosen + [first] + others)
    }
  } by {
    all: List<Size> = [first] + others
    prove is_among(all, candidates)
  }
}

proof fn too_few_are_left(
  booking: Booking,
  chosen: [Size],
  candidates: [Size],
  left: List<Size>,
  size: Int,
) {
  require is_among(left, candidates),
    left.size < size,
    not can_add(booking, chosen, candidates, size - 1)
  claim not can_add(booking, chosen, left, size)
}

// The first person takes the place of the second, in a team that doesn't have the first.
proof fn swap_suffices(
  booking: Booking,
  useful: Set<Direction>,
  before: [Size],
  after: [Size],
  first: Size,
  second: Size,
) {
  spec roster = booking.interpreters

  require roster.all_distinct(interpreter => interpreter.name),
    is_bookable(booking, first),
    second < roster.size
  require can_replace(roster[first], roster[second], useful),
    not before.has(first),
    after.has(first)
  require every at in before { at == second or after.has(at) }, has_all_useful(booking, useful)

  claim if suffices(booking, before) { suffices(booking, after) }

  leaving = roster[second].name
  coming = roster[first].name

  prove every team: List<Name> {
    if is_drawn_from(booking, before, team) and works_with(booking, team) {
      suffices(booking, after)
    }
  } by {
    other: List<Name> = team.map(name => if name == leaving { coming } else { name })
    replacement_works(booking, useful, team, other, leaving, coming)
    prove is_drawn_from(booking, after, other)
  }
}

proof fn covered_is_no_use(
  booking: Booking,
  useful: Set<Direction>,
  chosen: [Size],
  before: [Size],
  later: [Size],
  others: List<Size>,
  second: Size,
) {
  require can_choose_from(booking, chosen, before), before.size > 0, later == before[1..]
  require has_all_useful(booking, useful)
  require is_among(others, before), others.has(second), suffices(booking, chosen + others)
  require if others.has(before[0]) {
    second == before[0]
  } else {
    can_replace(booking.interpreters[before[0]], booking.interpreters[second], useful)
  }

  claim can_add(booking, chosen + [before[0]], later, others.size - 1)

  first = before[0]
  rest: List<Size> = others.filter(at => at != second)
  prove rest.size < others.size and is_among(rest, later)
  if second == first {
    // The same people are chosen, in another order.
    more_suffice(booking, chosen + others, chosen + [first] + rest)
  } else {
    swap_suffices(booking, useful, chosen + others, chosen + [first] + rest, first, second)
  }
}

proof fn covered_can_be_dropped(
  booking: Booking,
  useful: Set<Direction>,
  chosen: [Size],
  before: [Size],
  later: [Size],
  left: [Size],
  size: Int,
) {
  require can_choose_from(booking, chosen, before), before.size > 0, later == before[1..]
  require has_all_useful(booking, useful)
  require not can_add(booking, chosen + [before[0]], later, size - 1)
  require every at in later {
    left.has(at) or can_replace(booking.interpreters[before[0]], booking.interpreters[at], useful)
  }

  claim if can_add(booking, chosen, before, size) { can_add(booking, chosen, left, size) }

  prove every others: List<Size> {
    every at in others {
      if others.size <= size and is_among(others, before) and suffices(booking, chosen + others) {
        left.has(at)
      }
    }
  } by {
    if others.has(before[0]) {
      covered_is_no_use(booking, useful, chosen, before, later, others, before[0])
    } else if not left.has(at) {
      covered_is_no_use(booking, useful, chosen, before, later, others, at)
    }
  }
}
