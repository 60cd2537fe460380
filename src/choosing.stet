// Finds the fewest people to add to a team. Each is given by their position in the roster.
import ./bookings { Booking, Interpreter }
import ./names { Name }
import ./tryouts { Tryout }

// Of the smallest choices that make the team pass, this gives the earliest in the roster.
pub fn fewest_to_book(tryout: Tryout, candidates: [Size]) -> List<Size>? {
  if is_enough(tryout, []) { return [] }

  // One more person never makes a team fail, so this saves trying every smaller choice.
  if not is_enough(tryout, candidates) { return none }
  for size in 1..=candidates.size {
    if first_choice(tryout, [], candidates, size) is some(choice) { return choice }
  }

  panic("booking everyone is enough")
}

// Finds this many more people to add to those who are chosen, given that fewer won't do.
fn first_choice(tryout: Tryout, chosen: [Size], candidates: [Size], size: Size) -> List<Size>? {
  if size == 0 {
    return if is_enough(tryout, chosen) { [] } else { none }
  }

  roster = tryout.booking.interpreters
  var left = copy candidates
  while left.size >= size {
    first = left.remove(0)

    // allow(deep-input): each level books another person.
    if first_choice(tryout, chosen + [first], left, size - 1) is some(others) {
      return [first] + others
    }

    // No choice has this person, so none has anyone whom they could replace. That's why the time
    // depends on how many sets of directions there are, and not on how many people have each.
    left.retain(other => not covers(roster[first], roster[other]))
  }

  none
}

fn is_enough(tryout: Tryout, chosen: [Size]) -> Bool {
  tryout.passes(tryout.booking.team + names_at(tryout.booking, chosen))
}

pub fn names_at(booking: Booking, positions: [Size]) -> List<Name> {
  positions.map(at => booking.interpreters[at].name)
}

fn covers(first: Interpreter, second: Interpreter) -> Bool {
  second.directions.all(direction => first.directions.has(direction))
}
