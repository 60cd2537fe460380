// Decides which interpreters may work at this appointment.
import ./bookings { Booking, Interpreter }
import ./chains { Link }
import ./names { Name, as_read }
import ./promises { are_all_allowed_links, is_allowed, is_participant, may_work }
import ./teams { are_bookable, is_bookable, is_requested, must_come }

// Someone who may not work, and all the reasons why.
pub data SetAside {
  interpreter: Name,
  is_participant: Bool = false,
  declined_by: List<Name>,
  missing_credentials: List<Name>,
}

// The entries are for just those members who may not work, and give just the true reasons.
pub spec fn are_all_set_aside(booking: Booking, entries: [SetAside]) -> Bool {
  (every entry in entries {
    any interpreter in booking.interpreters {
      is_barred(booking, interpreter) and gives_reasons(booking, interpreter, entry)
    }
  })
    and every interpreter in booking.interpreters {
      if is_barred(booking, interpreter) {
        any entry in entries { gives_reasons(booking, interpreter, entry) }
      }
    }
}

spec fn is_barred(booking: Booking, interpreter: Interpreter) -> Bool {
  booking.team.has(interpreter.name) and not may_work(booking, interpreter)
}

pub spec fn gives_reasons(booking: Booking, interpreter: Interpreter, entry: SetAside) -> Bool {
  needed = booking.rules.subjects.get(booking.subject) else return false
  entry.interpreter == interpreter.name
    and entry.is_participant == is_participant(booking, interpreter.name)
    and (every name: Name {
      entry.declined_by.has(name) == any participant in booking.participants {
        participant.name == name and participant.declines.has(interpreter.name)
      }
    })
    and every name: Name {
      entry.missing_credentials.has(name)
        == (needed.has(name) and not interpreter.credentials.has(name))
    }
}

// Chains are built from these links alone, so someone who's set aside can't be in one.
pub fn usable_links(booking: Booking) -> List<Link> {
  claim if booking.rules.subjects.has(booking.subject) { succeeds }
  claim if succeeds { are_all_allowed_links(booking, result) }

  present = names_present(booking)
  var links = List<Link>()
  for at, interpreter in booking.interpreters {
    invariant every link in links { is_allowed(booking, link) }
    invariant every done in booking.interpreters[..at] {
      if booking.team.has(done.name) and not is_barred(booking, done) {
        every direction in done.directions { links.has(Link { interpreter: done.name, direction }) }
      }
    }

    if not booking.team.has(interpreter.name) { continue }
    if objection_to(booking, present, interpreter) is not none { continue }
    links += interpreter.directions.map(direction => Link {
      interpreter: interpreter.name,
      direction,
    })
  }

  links
}

pub fn set_aside(booking: Booking) -> List<SetAside> {
  claim if booking.rules.subjects.has(booking.subject) { succeeds }
  claim if succeeds { are_all_set_aside(booking, result) }

  present = names_present(booking)
  members = booking.interpreters.filter(interpreter => booking.team.has(interpreter.name))
  members.filter_map(member => objection_to(booking, present, member))
}

// Lists the positions in the roster of those who aren't on the team, and could join it.
pub fn bookable(booking: Booking) -> List<Size> {
  claim if booking.rules.subjects.has(booking.subject) { succeeds }
  claim if succeeds {
    are_bookable(booking, result) and every at in 0..booking.interpreters.size {
      if is_bookable(booking, at) { result.has(at) }
    }
  }

  present = names_present(booking)
  var found = List<Size>()
  for at, interpreter in booking.interpreters {
    invariant are_bookable(booking, found) and every each in found { each < at }

    if booking.team.has(interpreter.name) { continue }
    if objection_to(booking, present, interpreter) is none { found.push(at) }
  }

  found
}

// Lists those whom someone has asked for, less any who may not work, in the roster's order.
pub fn requested(booking: Booking) -> List<Name> {
  claim if booking.rules.subjects.has(booking.subject) { succeeds }
  claim if succeeds {
    every name: Name { result.has(name) == must_come(booking, name) }
  }

  present = names_present(booking)
  var found = List<Name>()
  for interpreter in booking.interpreters {
    if booking.participants.all(each => not each.requests.has(interpreter.name)) { continue }
    if objection_to(booking, present, interpreter) is none { found.push(interpreter.name) }
  }

  found
}

// Lists those whom someone has asked for but who may not work, in the roster's order.
pub fn requested_in_vain(booking: Booking) -> List<SetAside> {
  claim if booking.rules.subjects.has(booking.subject) { succeeds }
  claim if succeeds { are_requested_in_vain(booking, booking.interpreters, result) }

  present = names_present(booking)
  var found = List<SetAside>()
  for interpreter in booking.interpreters {
    if booking.participants.all(each => not each.requests.has(interpreter.name)) { continue }
    if objection_to(booking, present, interpreter) is some(entry) { found.push(entry) }
  }

  found
}

pub spec fn are_requested_in_vain(
  booking: Booking,
  people: [Interpreter],
  entries: [SetAside],
) -> Bool {
  (every entry in entries {
    any person in people {
      is_requested_in_vain(booking, person) and gives_reasons(booking, person, entry)
    }
  })
    and every person in people {
      if is_requested_in_vain(booking, person) {
        any entry in entries { entry.interpreter == person.name }
      }
    }
}

spec fn is_requested_in_vain(booking: Booking, interpreter: Interpreter) -> Bool {
  is_requested(booking, interpreter.name) and not may_work(booking, interpreter)
}

// Reading a name is slow, so this reads the participants' once for the whole roster.
fn names_present(booking: Booking) -> Set<Text> {
  claim are_present(booking, result)

  Set.of(booking.participants.map(participant => as_read(participant.name)))
}

spec fn are_present(booking: Booking, present: Set<Text>) -> Bool {
  every name: Name { present.has(as_read(name)) == is_participant(booking, name) }
}

fn objection_to(booking: Booking, present: Set<Text>, interpreter: Interpreter) -> SetAside? {
  proved require are_present(booking, present)
  claim if booking.rules.subjects.has(booking.subject) { succeeds }
  claim if succeeds { (result is none) == may_work(booking, interpreter) }
  claim if succeeds and result is some(entry) { gives_reasons(booking, interpreter, entry) }

  is_present = present.has(as_read(interpreter.name))
  objectors = booking.participants.filter(participant => participant.declines.has(interpreter.name))
  missing = booking.credentials().filter(credential => not interpreter.credentials.has(credential))
  if not is_present and objectors.is_empty() and missing.is_empty() { return none }

  SetAside {
    interpreter: interpreter.name,
    is_participant: is_present,
    declined_by: objectors.map(participant => participant.name),
    missing_credentials: missing,
  }
}
