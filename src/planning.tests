import random
import ./bookings { Booking, Languages }
import ./draws
import ./model
import ./samples { asl, bsl, english, link, spanish, tactile_asl }
import ./staffing

fn speech_to(listeners: [Language], max_links: RelayLength = 3) -> Speech {
  audience: List<Languages?> = listeners.map(language => Languages([language]))
  Speech { sources: [english], audience, max_links }
}

// Names the interpreters in each listener's chain.
fn planned(links: [Link], speech: Speech) -> Text? {
  plan = try find_plan(links, speech)
  plan.map(chain => chain.map(step => step.interpreter).join(" ")).join(", ")
}

test "an interpreter is saved for the language that only they have" {
  links: List<Link> = [link("Tri", english, asl), link("Tri", english, spanish)]
  expect planned(links, speech_to([asl, spanish])) is none
  expect planned(links + [link("Zed", english, asl)], speech_to([asl, spanish, asl]))
    == "Zed, Tri, Zed"
}

test "a plan may need a longer chain, if the rules allow it" {
  links = [link("Tri", english, asl), link("Tri", english, bsl), link("Dee", asl, bsl)]
  expect planned(links, speech_to([bsl, asl])) == "Tri Dee, Tri"
  expect planned(links, speech_to([bsl, asl], max_links: 1)) is none
}

test "a chain may leave a tactile language and come back, to reach a second pair of hands" {
  links = [
    link("Ana", english, tactile_asl),
    link("Bo", tactile_asl, asl),
    link("Cy", asl, tactile_asl),
    link("Dee", asl, tactile_asl),
  ]
  expect planned(links, speech_to([tactile_asl, tactile_asl])) is not none
  expect planned(links[..3], speech_to([tactile_asl, tactile_asl])) is none
}

test "interpreters can't feed each other in a circle, even with no limit on relays" {
  links = [
    link("Tri", english, spanish),
    link("Tri", english, asl),
    link("Bo", asl, bsl),
    link("Cy", bsl, asl),
  ]
  expect planned(links, speech_to([spanish, asl, bsl], max_links: Int.max_value())) is none
}

test "one pair of hands too many is noticed at once" {
  links = List.filled_by(40, i => link("I{i}", english, tactile_asl))
  expect find_plan(links, speech_to(List.filled(40, tactile_asl))) is not none
  expect find_plan(links, speech_to(List.filled(41, tactile_asl))) is none
}

// Gives what the first participant's plan has to do, and every chain to each of their listeners.
fn first_speech(booking: Booking) -> (Speech, List<List<Chain>>) {
  speaker = booking.participants[0]
  listeners = booking.participants.filter(listener => model.needs_link(speaker, listener))
  audience: List<Languages?> = listeners.map(listener => listener.understands)
  speech = Speech { sources: speaker.expresses, audience, max_links: booking.rules.max_relay }
  (speech, listeners.map(listener => model.all_chains(booking, speaker, listener)))
}

fn expect_plan_among(choices: [List<Chain>], plan: Plan) {
  for listener, chains in choices { expect chains.has(plan[listener]) }
  expect model.can_choose(plan.map(chain => [chain]))
}

test "a plan is found whenever the model has one, and it's one of the model's" {
  var rng = random.new(5), found = 0, crowded_out = 0
  for _ in 0..3000 {
    booking = draws.busy_booking(edit rng)
    (speech, choices) = first_speech(booking)
    answer = find_plan(staffing.usable_links(booking), speech)
    expect (answer is not none) == model.can_choose(choices)

    if answer is some(plan) {
      expect_plan_among(choices, plan)
      if choices.size > 1 { found += 1 }
    } else if choices.all(chains => not chains.is_empty()) {
      crowded_out += 1
    }
  }

  expect found > 300 and crowded_out > 100
}

test "shortest chains that are wanted are kept whenever the model has a plan with them" {
  var rng = random.new(6), kept = 0, replaced = 0
  for _ in 0..3000 {
    booking = draws.busy_booking(edit rng)
    (speech, choices) = first_speech(booking)
    var wanted = List<Chain?>(), narrowed = List<List<Chain>>()
    for chains in choices {
      var shuffled = copy chains
      rng.shuffle(edit shuffled)
      wish: Chain? = if rng.below(3) == 0 { none } else { shuffled.min_by(chain => chain.size) }
      narrowed.push(if wish is some(chain) { [chain] } else { chains })
      wanted.push(wish)
    }

    answer = plan_around(wanted, staffing.usable_links(booking), speech)
    expect (answer is not none) == model.can_choose(choices)

    plan = answer else continue
    if model.can_choose(narrowed) {
      expect_plan_among(narrowed, plan)
      if choices.size > 1 { kept += 1 }
    } else {
      expect_plan_among(choices, plan)
      replaced += 1
    }
  }

  expect kept > 300 and replaced > 100
}

// Nobody works from English into the listeners' language, unless they're among the first few. The
// others have to relay through any of four tactile languages.
fn relay_team(size: Size, direct: Size) -> List<Link> {
  between = List.filled_by(4, i => Language { modality: :tactile, name: "T{i}" })
  directions = draws.all_directions([english, tactile_asl] + between)
  var links = List<Link>()
  for i in 0..size {
    for direction in directions {
      is_direct = direction.from == english and direction.to == tactile_asl
      if i < direct or not is_direct { links.push(Link { interpreter: "I{i}", direction }) }
    }
  }

  links
}

// A search that tries each choice of listeners, or of languages, runs out of time here.
test "a team that's one short for its tactile relays is turned down promptly" {
  speech = speech_to(List.filled(12, tactile_asl), max_links: 2)
  expect find_plan(relay_team(18, direct: 6), speech) is not none
  expect find_plan(relay_team(17, direct: 6), speech) is none
}
