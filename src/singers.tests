import ./samples { sample_singer }

// The same child in each term, from the last one before the voice changes.
fn growing(adult: Part) -> List<Singer> {
  List.filled_by(5, term => Singer { ..sample_singer("Sam", adult, 50), age_in_terms: 38 + term })
}

test "a breaking voice narrows and sinks for three terms, and then settles" {
  terms = growing(:bass)
  expect terms.map(singer => singer.range().text())
    == ["A3-Eb5", "Ab3-B4", "F#3-E4", "C#3-D4", "F#2-Eb4"]
  expect terms.map(singer => singer.is_changing()) == [false, true, true, true, false]
  expect terms.map(singer => singer.natural_part()) == [:alto, :alto, :tenor, :tenor, :bass]
}

test "a high voice wobbles for one term" {
  terms = growing(:soprano)
  expect terms.map(singer => singer.stage()) == [:child, :wobbling, :settled, :settled, :settled]
  expect terms[2].range().high > terms[0].range().high
}

test "a settled voice can reach all of its own part" {
  part = each(Part.all)
  range = sample_singer("Sam", part, 50).range()
  expect range.has(part.compass.low - 2) and range.has(part.compass.high + 2)
}

test adjusted {
  50, 7 => 57
  98, 7 => 100
  3, -7 => 0
}
