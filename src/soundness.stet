// Says which bookings have a clear meaning, for the claims to use. Nothing here calls the code that
// it's used to check, except `as_read`, which is only tested.
import ./bookings { Booking, Mistake }
import ./names { Name, as_read }

pub spec fn is_sound(booking: Booking) -> Bool {
  booking.rules.subjects.has(booking.subject)
    and has_sound_participants(booking)
    and has_sound_interpreters(booking)
}

pub spec fn has_sound_participants(booking: Booking) -> Bool {
  booking.participants.size >= 2
    and are_told_apart(participant_names(booking))
    and has_sound_pairs(booking)
}

spec fn has_sound_pairs(booking: Booking) -> Bool {
  pairs = booking.required_pairs else return true
  present = participant_names(booking)
  pairs.size > 0 and every pair in pairs {
    present.has(pair.0) and present.has(pair.1) and pair.0 != pair.1
  }
}

pub spec fn has_sound_interpreters(booking: Booking) -> Bool {
  known = interpreter_names(booking)
  are_told_apart(known)
    and are_told_apart(booking.team)
    and (every member in booking.team { known.has(member) })
    and every participant in booking.participants {
      (every declined in participant.declines { known.has(declined) })
        and every requested in participant.requests { known.has(requested) }
    }
}

// What the mistake says about the booking is true.
pub spec fn has_mistake(booking: Booking, mistake: Mistake) -> Bool {
  present = participant_names(booking)
  known = interpreter_names(booking)
  pairs = booking.required_pairs else []
  match mistake {
    :too_few_participants => present.size < 2
    :repeated_participant(name) => is_repeated(present, name)
    :repeated_interpreter(name) => is_repeated(known, name)
    :repeated_member(name) => is_repeated(booking.team, name)
    :unknown_member(name) => booking.team.has(name) and not known.has(name)
    :unknown_declined(name) => not known.has(name)
      and any participant in booking.participants { participant.declines.has(name) }
    :unknown_requested(name) => not known.has(name)
      and any participant in booking.participants { participant.requests.has(name) }
    :unknown_subject(name) => name == booking.subject and not booking.rules.subjects.has(name)
    :no_required_pairs => booking.required_pairs is some([])
    :unknown_in_pair(name) => not present.has(name)
      and any pair in pairs { pair.0 == name or pair.1 == name }
    :paired_with_self(name) => pairs.has((name, name))
  }
}

pub spec fn are_told_apart(names: [Name]) -> Bool {
  every i in 0..names.size {
    every j in 0..i { not are_alike(names[i], names[j]) }
  }
}

pub spec fn is_repeated(names: [Name], name: Name) -> Bool {
  any i in 0..names.size {
    names[i] == name and any j in 0..i { are_alike(names[i], names[j]) }
  }
}

pub spec fn are_alike(first: Name, second: Name) -> Bool { as_read(first) == as_read(second) }

spec fn participant_names(booking: Booking) -> [Name] {
  booking.participants.map(participant => participant.name)
}

spec fn interpreter_names(booking: Booking) -> [Name] {
  booking.interpreters.map(interpreter => interpreter.name)
}
