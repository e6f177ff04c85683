fn place(word: Str) -> Place { parse_place(word) else panic("the test names a real place") }

test "a place reads back from its name, in either case" (spot: Place) {
  expect parse_place(spot.text()) == spot and parse_place(spot.text().lower_ascii()) == spot
}

test "only real places are read" {
  expect parse_place(each("", "A", "A0", "A8", "D1", "A11", "1A")) is none
}

test "a singer hears those beside and behind best" {
  heard = all_places
    .filter(source => carry(source, place("B4")) > 0)
    .map(source => "{source.text()}={carry(source, place("B4"))}")
  expect heard.join(" ") == "A3=1 A4=2 A5=1 B3=4 B5=4 C3=3 C4=4 C5=3"
}

test "the end of a row doesn't hear the start of the next" {
  expect carry(place("A7"), place("B1")) == 0 and carry(place("B1"), place("A7")) == 0
}
