test "wording is one line that isn't blank" {
  expect Wording.of("Größe?") is not none
  expect Wording.of(each("", " ", "\u{a0}", "a\nb", "a\x1b[2J")) is none
}

test "typed text is tidied, and only refused if it's blank" (typed: Text) {
  expect wording_of(" Own\ta \x1b car? ") == "Own a car?"
  expect wording_of(" \t") is none and wording_of("{typed}?") is not none
}

test "typed text is blank just if none of it would show on paper" (picks: List<u8>) {
  unseen = [
    " ",
    "\t",
    "\u{a0}",
    "\u{ad}",
    "\u{200b}",
    "\u{200d}",
    "\u{200f}",
    "\u{3164}",
    "\u{feff}",
  ]
  typed = picks.map(pick => unseen[pick % unseen.size]).join("")
  expect wording_of(typed) is none
  expect wording_of("{typed}?{typed}") is some(wording) and wording.contains("?")
}
