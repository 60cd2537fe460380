import ./bookings { Languages }
import ./languages { Language }
import ./names { Name }
import ./samples { asl, bsl, english, link, spanish, tactile_asl }

// Each interpreter works straight from English, into the language in the same position.
fn direct(languages: [Language], team: [Name]) -> Plan {
  List.filled_by(team.size, at => [link(team[at], english, languages[at])])
}

const three: List<Language> = [asl, spanish, bsl]

test "nobody moves if the relief is free, even where they could swap" {
  usual = direct(three, ["Ana", "Bo", "Cy"])
  expect making_room(usual, direct(three, ["Dee", "Cy", "Bo"]), [true, false, false])
    == direct(three, ["Dee", "Bo", "Cy"])
}

test "a colleague who relieves someone is replaced, and so is one who replaces them" {
  usual = direct(three, ["Ana", "Bo", "Cy"])
  expect making_room(usual, direct(three, ["Bo", "Dee", "Eve"]), [true, false, false])
    == direct(three, ["Bo", "Dee", "Cy"])
  expect making_room(usual, direct(three, ["Cy", "Dee", "Bo"]), [true, false, false])
    == direct(three, ["Cy", "Dee", "Bo"])
}

test "a relief may share a signed link, but not a tactile one" {
  (language, second) = each((asl, Name("Bo")), (tactile_asl, Name("Cy")))
  both = [language, language]
  expect making_room(direct(both, ["Ana", "Bo"]), direct(both, ["Bo", "Cy"]), [true, false])
    == direct(both, ["Bo", second])
}

test "someone who's free is used before a second colleague is moved" {
  usual = direct(three, ["Ana", "Bo", "Cy"])
  resting = direct(three, ["Bo", "Cy", "Dee"])
  links = (usual[1..] + resting).flat_map(chain => chain)
  audience: List<Languages?> = three.map(language => Languages([language]))
  speech = Speech { sources: [english], audience, max_links: 1 }
  is_relieved = [true, false, false]
  expect changing_places(usual, resting, is_relieved, links, speech) == resting
  expect changing_places(
    usual,
    resting,
    is_relieved,
    links + [link("Eve", english, spanish)],
    speech,
  ) == direct(three, ["Bo", "Eve", "Cy"])
}
