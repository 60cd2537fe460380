// Says what each speaker's plan has to do, in the terms that the search for a plan takes.
import ./bookings { Booking, Languages, Participant }
import ./plans { Speech }
import ./promises { needs_link }

pub spec fn is_speech_of(booking: Booking, speaker: Participant, speech: Speech) -> Bool {
  speech.sources == speaker.expresses
    and speech.max_links == booking.rules.max_relay
    and speech.audience.size == booking.participants.size
    and every at, listener in booking.participants {
      if needs_link(booking, speaker, listener) {
        speech.audience[at] == listener.understands
      } else {
        speech.audience[at] is none
      }
    }
}

pub fn speech_of(booking: Booking, speaker: Participant) -> Speech {
  claim is_speech_of(booking, speaker, result)

  audience = booking.participants.map(listener => targets_for(booking, speaker, listener))
  Speech { sources: speaker.expresses, audience, max_links: booking.rules.max_relay }
}

fn targets_for(booking: Booking, speaker: Participant, listener: Participant) -> Languages? {
  claim if needs_link(booking, speaker, listener) {
    result == listener.understands
  } else {
    result is none
  }

  if speaker.expresses.any(language => listener.understands.has(language)) { return none }
  if booking.is_listening(speaker, listener) { listener.understands } else { none }
}

pub spec fn is_given(booking: Booking, speech: Speech) -> Bool {
  any speaker in booking.participants { is_speech_of(booking, speaker, speech) }
}

pub spec fn are_speeches_of(booking: Booking, speeches: [Speech]) -> Bool {
  (every speech in speeches { is_given(booking, speech) })
    and every speaker in booking.participants {
      any speech in speeches { is_speech_of(booking, speaker, speech) }
    }
}

// Lists each different speech once.
pub fn speeches_in(booking: Booking) -> List<Speech> {
  claim are_speeches_of(booking, result)

  Set.of(booking.participants.map(speaker => speech_of(booking, speaker))).keys()
}
