test "a language reads back from its text" {
  text = each("signed ASL", "spoken Haitian Creole", "tactile ASL")
  expect Language.read(text) is some(language) and "{language}" == text
}

test "a language needs a modality and a name" {
  expect Language.read(each("", "ASL", "signed", "signed ", "signed  ASL", "written ASL")) is none
}

test "sharing a modality or a name doesn't make two languages the same" {
  expect Language.read("signed ASL") != Language.read(each("signed BSL", "tactile ASL"))
}

test "a direction joins two different languages" {
  direction = json.decode<Direction>(`{"from": "signed ASL", "to": "tactile ASL"}`)
  expect "{direction}" == "signed ASL to tactile ASL"
  expect json.try_decode<Direction>(`{"from": "signed ASL", "to": "signed ASL"}`) is none
}
