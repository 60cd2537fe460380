// People and bookings for the tests to start from.
import ./bookings { Booking, Interpreter, Participant, Rules, SoloMinutes }
import ./chains { Link }
import ./languages { Direction, Language }
import ./names { Name }

pub const asl = Language { modality: :signed, name: "ASL" }
pub const bsl = Language { modality: :signed, name: "BSL" }
pub const tactile_asl = Language { modality: :tactile, name: "ASL" }
pub const tactile_bsl = Language { modality: :tactile, name: "BSL" }
pub const english = Language { modality: :spoken, name: "English" }
pub const spanish = Language { modality: :spoken, name: "Spanish" }

pub fn other_language(number: Int) -> Language { Language { modality: :spoken, name: "L{number}" } }

pub fn person(name: Name, language: Language) -> Participant {
  Participant { name, expresses: [language], understands: [language] }
}

pub fn link(interpreter: Name, from: Language, to: Language) -> Link {
  Link { interpreter, direction: Direction { from, to } }
}

pub fn one_way(name: Name, from: Language, to: Language) -> Interpreter {
  Interpreter { name, directions: [Direction { from, to }] }
}

pub fn both_ways(name: Name, first: Language, second: Language) -> Interpreter {
  Interpreter {
    name,
    directions: [Direction { from: first, to: second }, Direction { from: second, to: first }],
  }
}

// Books all of the interpreters for half an hour, on a subject that needs no credentials.
pub fn meeting(participants: [Participant], interpreters: [Interpreter]) -> Booking {
  var subjects = Map<Name, List<Name>>()
  subjects["general"] = []
  subjects["medical"] = ["certified", "medical"]
  solo_minutes = SoloMinutes { signed: 60, spoken: 120, tactile: 30 }
  Booking {
    rules: Rules { subjects, max_relay: 2, solo_minutes },
    subject: "general",
    minutes: 30,
    participants,
    interpreters,
    team: interpreters.map(interpreter => interpreter.name),
  }
}

// A meeting of Pat, who uses the given language, and Doc, who speaks English.
pub fn visit(language: Language, interpreters: [Interpreter]) -> Booking {
  meeting([person("Pat", language), person("Doc", english)], interpreters)
}

pub fn joined(booking: Booking, interpreter: Interpreter) -> Booking {
  Booking {
    ..booking,
    interpreters: booking.interpreters + [interpreter],
    team: booking.team + [interpreter.name],
  }
}
