import random
import ./bookings { Languages }
import ./model
import ./samples { asl, bsl, english, link, spanish, tactile_asl }
import ./staffing

fn speech_to(listeners: [Language], max_links: RelayLength = 3) -> Speech {
  audience: List<Languages?> = listeners.map(language => Languages([language]))
  Speech { sources: [english], audience, max_links }
}

// Names the interpreters in each listener's chain.
fn planned(links: [Link], speech: Speech) -> Text? {
  plan = try find_plan(links, speech)
  plan.map(chain => chain.map(step => step.interpreter).join(" ")).join(", ")
}

test "an interpreter is saved for the language that only they have" {
  links: List<Link> = [link("Tri", english, asl), link("Tri", english, spanish)]
  expect planned(links, speech_to([asl, spanish])) is none
  expect planned(links + [link("Zed", english, asl)], speech_to([asl, spanish, asl]))
    == "Zed, Tri, Zed"
}

test "a plan may need a longer chain, if the rules allow it" {
  links = [link("Tri", english, asl), link("Tri", english, bsl), link("Dee", asl, bsl)]
  expect planned(links, speech_to([bsl, asl])) == "Tri Dee, Tri"
  expect planned(links, speech_to([bsl, asl], max_links: 1)) is none
}

test "a chain may leave a tactile language and come back, to reach a second pair of hands" {
  links = [
    link("Ana", english, tactile_asl),
    link("Bo", tactile_asl, asl),
    link("Cy", asl, tactile_asl),
    link("Dee", asl, tactile_asl),
  ]
  expect planned(links, speech_to([tactile_asl, tactile_asl])) is not none
  expect planned(links[..3], speech_to([tactile_asl, tactile_asl])) is none
}

test "interpreters can't feed each other in a circle, even with no limit on relays" {
  links = [
    link("Tri", english, spanish),
    link("Tri", english, asl),
    link("Bo", asl, bsl),
    link("Cy", bsl, asl),
  ]
  expect planned(links, speech_to([spanish, asl, bsl], max_links: Int.max_value())) is none
}

test "one pair of hands too many is noticed at once" {
  links = List.filled_by(40, i => link("I{i}", english, tactile_asl))
  expect find_plan(links, speech_to(List.filled(40, tactile_asl))) is not none
  expect find_plan(links, speech_to(List.filled(41, tactile_asl))) is none
}

test "a plan is found whenever the model has one, and it's one of the model's" {
  var rng = random.new(5), found = 0, crowded_out = 0
  for _ in 0..3000 {
    booking = model.busy_booking(edit rng)
    speaker = booking.participants[0]
    listeners = booking.participants.filter(listener => model.needs_link(speaker, listener))
    choices = listeners.map(listener => model.all_chains(booking, speaker, listener))
    audience: List<Languages?> = listeners.map(listener => listener.understands)
    speech = Speech { sources: speaker.expresses, audience, max_links: booking.rules.max_relay }
    answer = find_plan(staffing.usable_links(booking), speech)
    expect (answer is not none) == model.can_choose(choices)

    if answer is some(plan) {
      for listener, chains in choices { expect chains.has(plan[listener]) }
      expect model.can_choose(plan.map(chain => [chain]))
      if listeners.size > 1 { found += 1 }
    } else if choices.all(chains => not chains.is_empty()) {
      crowded_out += 1
    }
  }

  expect found > 300 and crowded_out > 100
}
