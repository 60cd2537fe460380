// What the agency supplies, and the mistakes that leave a booking with no clear meaning.
import json { Json }
import ./languages { Direction, Language, Modality }
import ./names { Name, first_repeated }
import ./promises { are_all_credentials, must_reach }
import ./soundness { has_mistake, has_sound_interpreters, has_sound_participants, is_sound }

pub data Booking {
  rules: Rules,
  subject: Name,
  minutes: Minutes,
  participants: List<Participant>,
  required_pairs: List<(Name, Name)>? = none,  // If there's no list, every pair is required.
  // The roster, best first. It has the team and anyone who's declined or requested.
  interpreters: List<Interpreter>,
  team: List<Name>,
  take_turns: Bool = false,  // If so, people wait while an interpreter repeats things for others.
}

pub Booking is Json

pub data Participant {
  name: Name,
  expresses: Languages,
  understands: Languages,
  declines: List<Name> = [],
  requests: List<Name> = [],  // These only affect which team is suggested.
}

pub data Interpreter { name: Name, directions: List<Direction>, credentials: List<Name> = [] }

pub data Rules {
  subjects: Map<Name, List<Name>>,  // An interpreter needs all of the subject's credentials.
  max_relay: RelayLength,
  solo_minutes: SoloMinutes,
}

// The longest appointment that someone may interpret without a rest partner.
pub data SoloMinutes { signed: Size, spoken: Size, tactile: Size }

pub type Languages = List<Language> where it.size > 0, "needs at least one language"
pub type Minutes = Int where it >= 1

// This counts the interpreters in a chain, so 1 allows no relays.
pub type RelayLength = Int where it >= 1

// Lists the credentials that the subject calls for. One that it repeats keeps its first place.
pub fn Booking.credentials(self) -> List<Name> fails Mistake {
  claim succeeds == @rules.subjects.has(@subject)
  claim if succeeds { are_all_credentials(self, result) }

  listed = @rules.subjects.get(@subject) else fail Mistake.unknown_subject(@subject)
  Set.of(listed).keys()
}

// A pair is required in both directions, whichever way around it's written.
pub fn Booking.requires(self, first: Name, second: Name) -> Bool {
  pairs = @required_pairs else return true
  pairs.has((first, second)) or pairs.has((second, first))
}

internal fn Booking.is_listening(self, speaker: Participant, listener: Participant) -> Bool {
  claim result == must_reach(self, speaker, listener)

  speaker.name != listener.name and @requires(speaker.name, listener.name)
}

// A direction between two modalities takes the stricter of their limits.
pub fn Booking.needs_partner(self, direction: Direction) -> Bool {
  limits = @rules.solo_minutes
  @minutes > min(limits.of(direction.from.modality), limits.of(direction.to.modality))
}

fn SoloMinutes.of(self, modality: Modality) -> Size {
  match modality {
    :signed => @signed
    :spoken => @spoken
    :tactile => @tactile
  }
}

pub type Mistake =
  | too_few_participants
  | repeated_participant(Name)
  | repeated_interpreter(Name)
  | repeated_member(Name)
  | unknown_member(Name)
  | unknown_declined(Name)
  | unknown_requested(Name)
  | unknown_subject(Name)
  | no_required_pairs
  | unknown_in_pair(Name)
  | paired_with_self(Name)

pub Mistake is Shown {
  fn text(self) -> Text {
    match self {
      :too_few_participants => "an appointment needs at least two participants"
      :repeated_participant(name) => "two participants are called {name}"
      :repeated_interpreter(name) => "two interpreters are called {name}"
      :repeated_member(name) => "{name} is on the team twice"
      :unknown_member(name) => "{name} is on the team, but isn't among the interpreters"
      :unknown_declined(name) => "{name} is declined, but isn't among the interpreters"
      :unknown_requested(name) => "{name} is requested, but isn't among the interpreters"
      :unknown_subject(name) => "the rules have no subject called {name}"
      :no_required_pairs => "required_pairs is empty; leave it out to require every pair"
      :unknown_in_pair(name) => "{name} is in a required pair, but isn't a participant"
      :paired_with_self(name) => "a required pair names {name} twice"
    }
  }
}

// Every name has to refer to something, or a typing slip could cancel a participant's refusal or
// request, or a subject's credentials.
pub fn Booking.validate(self) fails Mistake {
  claim succeeds == is_sound(self)
  claim if fails mistake { has_mistake(self, mistake) }

  if not @rules.subjects.has(@subject) { fail Mistake.unknown_subject(@subject) }
  @validate_participants()
  @validate_interpreters()
}

fn Booking.validate_participants(self) {
  claim succeeds == has_sound_participants(self)
  claim if fails mistake { has_mistake(self, mistake) }

  present = @participants.map(participant => participant.name)
  if present.size < 2 { fail Mistake.too_few_participants }
  if first_repeated(present) is some(name) { fail Mistake.repeated_participant(name) }

  pairs = @required_pairs else return
  if pairs.is_empty() { fail Mistake.no_required_pairs }
  for (first, second) in pairs {
    if not present.has(first) { fail Mistake.unknown_in_pair(first) }
    if not present.has(second) { fail Mistake.unknown_in_pair(second) }
    if first == second { fail Mistake.paired_with_self(first) }
  }
}

fn Booking.validate_interpreters(self) {
  claim succeeds == has_sound_interpreters(self)
  claim if fails mistake { has_mistake(self, mistake) }

  known = @interpreters.map(interpreter => interpreter.name)
  if first_repeated(known) is some(name) { fail Mistake.repeated_interpreter(name) }
  if first_repeated(@team) is some(name) { fail Mistake.repeated_member(name) }
  for name in @team {
    if not known.has(name) { fail Mistake.unknown_member(name) }
  }

  for participant in @participants {
    for name in participant.declines {
      if not known.has(name) { fail Mistake.unknown_declined(name) }
    }

    for name in participant.requests {
      if not known.has(name) { fail Mistake.unknown_requested(name) }
    }
  }
}
