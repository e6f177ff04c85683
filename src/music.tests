test pitch_name {
  60 => "C4"
  59 => "B3"
  46 => "Bb2"
  78 => "F#5"
}

test "a note that's out of reach moves by an octave, or isn't sung" {
  range = Range { low: 60, high: 67 }
  expect range.voice(60) == 60 and range.voice(67) == 67
  expect range.voice(48) == 60 and range.voice(79) == 67
  expect range.voice(59) is none and range.voice(68) is none
  expect range.voice(36) is none
}

test "overlap counts the shared pitches" (a: Range, b: Range) {
  var shared = 0
  for pitch in a.low..=a.high {
    if b.low <= pitch <= b.high { shared += 1 }
  }

  expect a.overlap(b) == shared
}
