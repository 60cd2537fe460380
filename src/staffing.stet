// Decides which interpreters may work at this appointment.
import ./bookings { Booking, Interpreter }
import ./chains { Link }
import ./names { Name, as_read }
import ./promises { are_all_allowed_links, is_participant, may_work }
import ./teams { are_bookable, is_bookable, is_requested, must_come }

// Someone who may not work, and all the reasons why.
pub data SetAside {
  interpreter: Name,
  is_participant: Bool = false,
  declined_by: List<Name>,
  missing_credentials: List<Name>,
}

// The parts of the roster that are asked about. Someone who's requested is in one of the others
// too.
pub type Group = members | others | requested

spec fn is_in(booking: Booking, group: Group, name: Name) -> Bool {
  match group {
    :members => booking.team.has(name)
    :others => not booking.team.has(name)
    :requested => is_requested(booking, name)
  }
}

// The entries are for just those in the group who may not work, and give just the true reasons.
pub spec fn are_all_set_aside(booking: Booking, group: Group, entries: [SetAside]) -> Bool {
  (every entry in entries {
    any interpreter in booking.interpreters {
      is_in(booking, group, interpreter.name)
        and not may_work(booking, interpreter)
        and gives_reasons(booking, interpreter, entry)
    }
  })
    and every interpreter in booking.interpreters {
      if is_in(booking, group, interpreter.name) and not may_work(booking, interpreter) {
        any entry in entries { gives_reasons(booking, interpreter, entry) }
      }
    }
}

pub spec fn gives_reasons(booking: Booking, interpreter: Interpreter, entry: SetAside) -> Bool {
  needed = booking.rules.subjects.get(booking.subject) else return false
  entry.interpreter == interpreter.name
    and entry.is_participant == is_participant(booking, interpreter.name)
    and (every name: Name {
      entry.declined_by.has(name) == any participant in booking.participants {
        participant.name == name and participant.declines.has(interpreter.name)
      }
    })
    and every name: Name {
      entry.missing_credentials.has(name)
        == (needed.has(name) and not interpreter.credentials.has(name))
    }
}

// Chains are built from these links alone, so someone who's set aside can't be in one.
pub fn usable_links(booking: Booking) -> List<Link> {
  claim if booking.rules.subjects.has(booking.subject) { succeeds }
  claim if succeeds { are_all_allowed_links(booking, result) }

  screen(booking, :members).cleared.flat_map(at => links_of(booking.interpreters[at]))
}

fn links_of(interpreter: Interpreter) -> List<Link> {
  claim every link: Link {
    result.has(link)
      == (link.interpreter == interpreter.name and interpreter.directions.has(link.direction))
  }

  interpreter.directions.map(direction => Link { interpreter: interpreter.name, direction })
}

pub fn set_aside(booking: Booking) -> List<SetAside> {
  claim if booking.rules.subjects.has(booking.subject) { succeeds }
  claim if succeeds { are_all_set_aside(booking, :members, result) }

  screen(booking, :members).set_aside
}

// Lists the positions in the roster of those who aren't on the team, and could join it.
pub fn bookable(booking: Booking) -> List<Size> {
  claim if booking.rules.subjects.has(booking.subject) { succeeds }
  claim if succeeds {
    are_bookable(booking, result) and every at in 0..booking.interpreters.size {
      if is_bookable(booking, at) { result.has(at) }
    }
  }

  screen(booking, :others).cleared
}

// Divides those whom someone has asked for into those who may work and those who may not.
pub fn requested(booking: Booking) -> (List<Name>, List<SetAside>) {
  claim if booking.rules.subjects.has(booking.subject) { succeeds }
  claim if succeeds {
    every name: Name { result.0.has(name) == must_come(booking, name) }
  }

  claim if succeeds { are_all_set_aside(booking, :requested, result.1) }

  screening = screen(booking, :requested)
  (screening.cleared.map(at => booking.interpreters[at].name), screening.set_aside)
}

// Both lists are in the roster's order.
data Screening {
  cleared: List<Size>,  // These are the positions of those who may work.
  set_aside: List<SetAside>,
}

fn screen(booking: Booking, group: Group) -> Screening {
  claim if booking.rules.subjects.has(booking.subject) { succeeds }
  claim if succeeds {
    are_cleared(booking, group, booking.interpreters, result.cleared)
  }

  claim if succeeds { are_all_set_aside(booking, group, result.set_aside) }

  present = names_present(booking)
  var cleared = List<Size>(), entries = List<SetAside>()
  for at, interpreter in booking.interpreters {
    // Everyone so far who's in the group and may work has been cleared, and nobody else.
    invariant are_cleared(booking, group, booking.interpreters[..at], cleared)

    if not group.has(booking, interpreter.name) { continue }
    if objection_to(booking, present, interpreter) is some(entry) {
      entries.push(entry)
    } else {
      cleared.push(at)
    }
  }

  Screening { cleared, set_aside: entries }
}

// The positions rise, and are of just those people who are in the group and may work.
spec fn are_cleared(
  booking: Booking,
  group: Group,
  people: [Interpreter],
  cleared: [Size],
) -> Bool {
  (every at in cleared { at < people.size })
    and (every at, person in people {
      cleared.has(at) == (is_in(booking, group, person.name) and may_work(booking, person))
    })
    and every i in 0..cleared.size {
      every j in i + 1..cleared.size { cleared[i] < cleared[j] }
    }
}

fn Group.has(self, booking: Booking, name: Name) -> Bool {
  claim result == is_in(booking, self, name)

  match self {
    :members => booking.team.has(name)
    :others => not booking.team.has(name)
    :requested => booking.participants.any(participant => participant.requests.has(name))
  }
}

// Reading a name is slow, so this reads the participants' once for the whole roster.
fn names_present(booking: Booking) -> Set<Text> {
  claim are_present(booking, result)

  Set.of(booking.participants.map(participant => as_read(participant.name)))
}

spec fn are_present(booking: Booking, present: Set<Text>) -> Bool {
  every name: Name { present.has(as_read(name)) == is_participant(booking, name) }
}

fn objection_to(booking: Booking, present: Set<Text>, interpreter: Interpreter) -> SetAside? {
  proved require are_present(booking, present)
  claim if booking.rules.subjects.has(booking.subject) { succeeds }
  claim if succeeds { (result is none) == may_work(booking, interpreter) }
  claim if succeeds and result is some(entry) { gives_reasons(booking, interpreter, entry) }

  is_present = present.has(as_read(interpreter.name))
  objectors = booking.participants.filter(participant => participant.declines.has(interpreter.name))
  missing = booking.credentials().filter(credential => not interpreter.credentials.has(credential))
  if not is_present and objectors.is_empty() and missing.is_empty() { return none }

  SetAside {
    interpreter: interpreter.name,
    is_participant: is_present,
    declined_by: objectors.map(participant => participant.name),
    missing_credentials: missing,
  }
}
