// Languages, and the directions in which interpreters work between them.
import json { Json }
import ./names { Name }

pub type Modality = signed | spoken | tactile

// Two languages are the same only if both parts are. So signed ASL is no closer to tactile ASL or
// to signed BSL than it is to spoken French.
pub data Language { modality: Modality, name: Name }

pub fn Language.is_tactile(self) -> Bool { @modality is :tactile }

// In a booking and in a report, a language is written as in "signed ASL".
pub Language is Shown {
  fn text(self) -> Text { "{@modality.name} {@name}" }
}

pub Language is FromText {
  misfit = "must be signed, spoken or tactile, then a name"

  fn read(text: Str) -> Language? {
    // Nothing in the text is dropped, so two different languages are never read as one.
    claim if result is some(language) { language.text() == text }

    (modality, name) = text.cut(' ')
    Language { modality: try Modality.from_name(modality), name: try Name.of(try name) }
  }
}

// A direction goes one way. Someone who works both ways has two.
pub data Direction { from: Language, to: Language }
  where from != to, "needs two different languages"

pub Direction is Json

pub Direction is Shown {
  fn text(self) -> Text { "{@from} to {@to}" }
}
