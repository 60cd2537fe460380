import random
import ./draws
import ./samples { asl, bsl, english, link, spanish, tactile_asl }

// Names the interpreters in the chain that's found.
fn traced(links: [Link], from: Language, to: Language, max_links: Size = 3) -> Text? {
  chain = try shortest_chain(links, Goal { sources: [from], targets: [to], max_links })
  chain.map(step => step.interpreter).join(" ")
}

test "a shared language needs no interpreter" {
  expect traced([], asl, asl) == ""
  expect traced([link("Ana", asl, english), link("Bo", english, asl)], asl, asl) == ""
}

test "a link works only in its own direction and languages" {
  links = [link("Ana", english, asl)]
  expect traced(links, english, asl) == "Ana"
  expect traced(links, asl, english) is none
  expect traced(links, english, each(bsl, tactile_asl)) is none
}

test "a relay may be as long as the limit, and no longer" {
  links = [link("Cy", asl, tactile_asl), link("Bo", english, asl), link("Ana", spanish, english)]
  expect traced(links, spanish, tactile_asl, max_links: 3) == "Ana Bo Cy"
  expect traced(links, spanish, tactile_asl, max_links: 2) is none
}

test "the shortest chain wins, from whichever source" {
  links = [link("Ana", spanish, english), link("Bo", english, asl), link("Cy", bsl, asl)]
  goal = Goal { sources: [spanish, bsl], targets: [tactile_asl, asl], max_links: 2 }
  expect shortest_chain(links, goal) == [link("Cy", bsl, asl)]
}

test "nobody relays to themselves" {
  expect traced([link("Ana", asl, english), link("Ana", english, bsl)], asl, bsl) is none
}

test "an interpreter is saved for the link that only they can work" {
  links = [link("Ana", asl, english), link("Ana", english, bsl), link("Bo", asl, english)]
  expect traced(links, asl, bsl) == "Bo Ana"
}

test "an interpreter may keep the first of two links, or take a longer way around" {
  links: List<Link> = [link("Ana", asl, english), link("Ana", english, bsl)]
  detour = [link("Cy", asl, spanish), link("Dee", spanish, english)]
  expect traced(links + detour, asl, bsl) == "Cy Dee Ana"
  expect traced(links + detour + [link("Bo", english, bsl)], asl, bsl) == "Ana Bo"
}

test "a hopeless search ends at once, even with no limit on relays" {
  spoken = List.filled_by(20, i => Language { modality: :spoken, name: "L{i}" })
  var links = List<Link>()
  for from in spoken {
    for to in spoken {
      if from != to { links.push(link("{from.name} {to.name}", from, to)) }
    }
  }

  goal = Goal { sources: [spoken[0]], targets: [asl], max_links: Int.max_value() }
  expect shortest_chain(links, goal) is none

  // Now there's a way to the target, but it needs the same person twice.
  links += [link("Ana", spoken[19], bsl), link("Ana", bsl, asl)]
  expect shortest_chain(links, goal) is none
}

// Repeats a group of interpreters. Each copy has signed languages of its own, and shares the rest.
fn copies(group: [Link], count: Size) -> List<Link> {
  var links = List<Link>()
  for i in 0..count {
    for Link { interpreter, direction } in group {
      links.push(link("{interpreter} {i}", own(direction.from, i), own(direction.to, i)))
    }
  }

  links
}

fn own(language: Language, number: Int) -> Language {
  if language.modality is not :signed { return language }
  Language { ..language, name: "{language.name} {number}" }
}

// A search whose work doubles with each copy runs out of time here.
test "forty copies of any group are searched promptly, and do no better than three" {
  var rng = random.new(3), found = 0, hopeless = 0
  relayed =
    draws.all_directions().filter(way => way.from.modality is :signed or way.to.modality is :signed)
  for _ in 0..150 {
    names: List<Name> = ["Ana", "Bo", "Cy"]
    group = names[..1 + rng.below(3)].flat_map(
      name => draws.some_of(edit rng, relayed, 20).map(way => link(name, way.from, way.to))
    )

    sources = [english] + draws.some_of(edit rng, [spanish], 50)
    goal = Goal { sources, targets: [tactile_asl], max_links: 2 + rng.below(2) }
    expected = shortest_chain(copies(group, 3), goal)?.size
    var links = copies(group, 40)
    rng.shuffle(edit links)
    expect shortest_chain(links, goal)?.size == expected

    if expected is not none {
      found += 1
    } else if shortest_walk(links, goal) is not none {
      hopeless += 1
    }
  }

  expect found > 10 and hopeless > 10
}
