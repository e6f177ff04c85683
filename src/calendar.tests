test term_name {
  0  => "Year 1, autumn"
  2  => "Year 1, summer"
  4  => "Year 2, spring"
  29 => "Year 10, summer"
}

test "no two concerts running want the same mood, and the last is a farewell" {
  for term in 1..term_count { expect occasion(term).mood != occasion(term - 1).mood }
  expect occasion(term_count - 1) == :leavers
}
