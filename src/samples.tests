// People and bookings for the tests to start from.
import ./bookings { Booking, Interpreter, Participant, Rules, SoloMinutes }
import ./chains { Link }
import ./languages { Direction, Language }
import ./names { Name }

pub const asl = Language { modality: :signed, name: "ASL" }
pub const bsl = Language { modality: :signed, name: "BSL" }
pub const lsm = Language { modality: :signed, name: "LSM" }
pub const tactile_asl = Language { modality: :tactile, name: "ASL" }
pub const tactile_bsl = Language { modality: :tactile, name: "BSL" }
pub const english = Language { modality: :spoken, name: "English" }
pub const spanish = Language { modality: :spoken, name: "Spanish" }

pub fn other_language(number: Int) -> Language { Language { modality: :spoken, name: "L{number}" } }

pub fn person(name: Name, language: Language) -> Participant {
  Participant { name, expresses: [language], understands: [language] }
}

pub fn asking(participant: Participant, requests: [Name]) -> Participant {
  Participant { ..participant, requests }
}

pub fn link(interpreter: Name, from: Language, to: Language) -> Link {
  Link { interpreter, direction: Direction { from, to } }
}

pub fn one_way(name: Name, from: Language, to: Language) -> Interpreter {
  Interpreter { name, directions: [Direction { from, to }] }
}

pub fn both_ways(name: Name, first: Language, second: Language) -> Interpreter {
  Interpreter {
    name,
    directions: [Direction { from: first, to: second }, Direction { from: second, to: first }],
  }
}

pub fn signer(name: Name) -> Interpreter { both_ways(name, english, asl) }

pub fn tactile_signer(name: Name) -> Interpreter { both_ways(name, english, tactile_asl) }

pub fn trilingual(name: Name) -> Interpreter {
  var interpreter = both_ways(name, english, asl)
  interpreter.directions += both_ways(name, english, spanish).directions
  interpreter
}

// Books all of the interpreters for half an hour, on a subject that needs no credentials.
pub fn meeting(participants: [Participant], interpreters: [Interpreter]) -> Booking {
  var subjects = Map<Name, List<Name>>()
  subjects["general"] = []
  subjects["medical"] = ["certified", "medical"]
  solo_minutes = SoloMinutes { signed: 60, spoken: 120, tactile: 30 }
  Booking {
    rules: Rules { subjects, max_relay: 2, solo_minutes },
    subject: "general",
    minutes: 30,
    participants,
    interpreters,
    team: interpreters.map(interpreter => interpreter.name),
  }
}

// A meeting of Pat, who uses the given language, and Doc, who speaks English.
pub fn visit(language: Language, interpreters: [Interpreter]) -> Booking {
  meeting([person("Pat", language), person("Doc", english)], interpreters)
}

// Books all of the interpreters, with no relays, on a subject whose one credential they all have.
pub fn certified(people: [Participant], interpreters: [Interpreter]) -> Booking {
  var booking = meeting(people, interpreters)
  for edit interpreter in booking.interpreters { interpreter.credentials = ["certified"] }
  booking.rules.subjects["medical"] = ["certified"]
  booking.rules.max_relay = 1
  booking.subject = "medical"
  booking
}

// The same, but nobody is proposed yet, and relays of two are allowed.
pub fn unstaffed(people: [Participant], roster: [Interpreter]) -> Booking {
  var booking = Booking { ..certified(people, roster), team: [] }
  booking.rules.max_relay = 2
  booking
}

// Doc has to reach Pat, who signs, and Mum, who speaks Spanish.
pub fn family_visit(interpreters: [Interpreter]) -> Booking {
  people = [person("Doc", english), person("Pat", asl), person("Mum", spanish)]
  Booking { ..certified(people, interpreters), required_pairs: [("Doc", "Pat"), ("Doc", "Mum")] }
}

// Doc has to reach two tactile listeners, and has one interpreter.
pub fn tactile_visit() -> Booking {
  people = [person("Doc", english), person("Kim", tactile_asl), person("Lou", tactile_asl)]
  certified(people, [both_ways("Bo", english, tactile_asl)])
}

pub fn joined(booking: Booking, interpreter: Interpreter) -> Booking {
  Booking {
    ..booking,
    interpreters: booking.interpreters + [interpreter],
    team: booking.team + [interpreter.name],
  }
}
