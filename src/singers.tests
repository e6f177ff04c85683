import ./samples { sample_singer }

// The same child in each term, from the last one before the voice changes.
fn growing(adult: Part) -> List<Singer> {
  List.filled_by(5, term => Singer { ..sample_singer("Sam", adult, 50), age_in_terms: 38 + term })
}

test "a breaking voice narrows and sinks for three terms, and then settles" {
  terms = growing(:bass)
  expect terms.map(singer => singer.range().text())
    == ["A3-Eb5", "Ab3-B4", "F#3-E4", "C#3-D4", "F#2-Eb4"]
  expect terms.map(singer => singer.is_changing()) == [false, true, true, true, false]
  expect terms.map(singer => singer.natural_part()) == [:alto, :alto, :tenor, :tenor, :bass]
}

test "a high voice wobbles for one term" {
  terms = growing(:soprano)
  expect terms.map(singer => singer.stage()) == [:child, :wobbling, :settled, :settled, :settled]
  expect terms[2].range().high > terms[0].range().high
}

test "a settled voice can reach all of its own part" {
  part = each(Part.all)
  range = sample_singer("Sam", part, 50).range()
  expect range.has(part.compass.low - 2) and range.has(part.compass.high + 2)
}

test adjusted {
  50, 7 => 57
  98, 7 => 100
  3, -7 => 0
}

// The proofs about range take `Singer.range` as given, so this pins it for every voice at every
// age.
test "a range follows from the voice, its stage and its offset" {
  (adult, stages) = each(
    (Part.soprano, [(60, 78), (60, 73), (59, 81), (59, 81), (59, 81)]),
    (Part.alto, [(57, 75), (60, 73), (53, 74), (53, 74), (53, 74)]),
    (Part.tenor, [(60, 78), (56, 71), (54, 64), (49, 62), (48, 68)]),
    (Part.bass, [(57, 75), (56, 71), (54, 64), (49, 62), (42, 63)]),
  )
  for changes_at in 36..=42 {
    for offset in -1..=1 {
      for age_in_terms in 27..=57 {
        singer = Singer {
          ..sample_singer("Sam", adult, 50),
          age_in_terms,
          voice: Voice { adult, changes_at, offset },
        }

        (low, high) = stages[(age_in_terms - changes_at + 1).clamp(0, 4)]
        expect singer.range() == Range { low: low + offset, high: high + offset }
      }
    }
  }
}

test "a lesson raises the ear by talent, and the confidence by 8" {
  (talent, ear) =
    each((Talent.slow, 54), (Talent.steady, 55), (Talent.quick, 56), (Talent.gifted, 58))
  singer = Singer { ..sample_singer("Sam", :alto, 50), talent }
  expect singer.coached() == Singer { ..singer, ear, confidence: 58 }
}

test "a star has a strength of 90, in which the ear counts twice" {
  singer = Singer { ..sample_singer("Sam", :alto, 100), confidence: 70 }
  expect singer.strength() == 90 and singer.is_star()
  expect not Singer { ..singer, confidence: 69 }.is_star()
}
