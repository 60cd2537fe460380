// Lemmas that carry what the search finds among positions over to teams of names.
part of suggestions

proof fn roster_has_no_repeats(booking: Booking) {
  require is_sound(booking)
  claim booking.interpreters.all_distinct(interpreter => interpreter.name)
  claim booking.team.all_distinct(name => name)
}

proof fn team_is_sound(booking: Booking, other: Booking) {
  require is_sound(booking), identical(other, Booking { ..booking, team: other.team })
  require is_from_roster(booking, other.team), other.team.all_distinct(name => name)
  claim is_sound(other)

  prove are_told_apart(other.team)
}

proof fn additions_are_distinct(booking: Booking, kept: [Name], chosen: [Size], team: [Name]) {
  require booking.interpreters.all_distinct(interpreter => interpreter.name),
    are_bookable(booking, chosen)
  require kept.all_distinct(name => name), every name in kept { booking.team.has(name) }
  require team == kept + chosen.map(at => booking.interpreters[at].name)
  claim team.all_distinct(name => name), is_from_roster(booking, team)
}

proof fn team_fits_roster(booking: Booking, team: [Name]) {
  require is_sound(booking), is_from_roster(booking, team), team.all_distinct(name => name)
  claim team.size <= booking.interpreters.size

  pigeonhole(team, name => name, booking.interpreters.map(interpreter => interpreter.name))
}

spec fn position_of(booking: Booking, name: Name) -> Size {
  booking.interpreters.find_where(interpreter => interpreter.name == name) else 0
}

proof fn teams_are_choices(booking: Booking, invited: [Size], candidates: [Size]) {
  require booking.interpreters.all_distinct(interpreter => interpreter.name)
  require every at in 0..booking.interpreters.size {
    if is_bookable(booking, at) {
      if is_requested(booking, booking.interpreters[at].name) {
        invited.has(at)
      } else {
        candidates.has(at)
      }
    }
  }

  claim every team: List<Name> {
    if is_from_roster(booking, team) and works_with(booking, team) {
      suffices(booking, invited + candidates)
        and can_add(booking, invited, candidates, further_in(booking, team))
    }
  } by {
    added = team.filter(name => not booking.team.has(name) and not is_requested(booking, name))
    others: List<Size> = added.map(name => position_of(booking, name))
    prove every i, name in added {
      is_bookable(booking, others[i]) and booking.interpreters[others[i]].name == name
    }

    prove is_drawn_from(booking, invited + others, team)
  }
}

spec fn has_all_requested(booking: Booking, chosen: [Size]) -> Bool {
  every at, interpreter in booking.interpreters {
    if is_bookable(booking, at) and is_requested(booking, interpreter.name) { chosen.has(at) }
  }
}

// Those who are booked at someone's request don't add to the count.
proof fn only_further_count(booking: Booking, further: [Size], chosen: [Size], booked: [Name]) {
  require are_bookable(booking, chosen), are_names_at(booking, chosen, booked)
  require every at in chosen {
    further.has(at) or is_requested(booking, booking.interpreters[at].name)
  }

  claim further_in(booking, booked) <= further.size

  unasked = chosen.filter(at => not is_requested(booking, booking.interpreters[at].name))
  pigeonhole(unasked, at => at, further)
}

spec fn are_kept(booking: Booking, kept: [Name], booked: [Name]) -> Bool {
  kept.all_distinct(name => name)
    and (every name in kept { booking.team.has(name) })
    and kept.size + booked.size <= Size.max_items()
    and works_with(booking, kept + booked)
}

proof fn fewer_fail_too(booking: Booking, team: List<Name>) {
  claim every fewer: List<Name> {
    if works_with(booking, fewer) and every name in fewer { team.has(name) } {
      works_with(booking, team)
    }
  } by {
    more_still_work(booking, fewer, team)
  }
}

proof fn needed_is_eligible(booking: Booking, team: List<Name>, member: Name) {
  require works_with(booking, team), is_needed(booking, team, member)
  claim is_eligible(booking, member)

  if not is_eligible(booking, member) {
    more_still_work(booking, team, team.filter(name => name != member))
  }
}
