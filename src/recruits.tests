test "the founders have different names, and there are two for every part" (seed: u64) {
  var rng = random.new(seed)
  choir = founding_choir(edit rng)
  expect Set.of(choir.names()).size == 14
  for part in Part.all {
    expect choir.members.count(member => member.section == part) >= 2
  }
}

test "a recruit is young, and has a name of their own" (seed: u64, reputation: Percent) {
  var rng = random.new(seed)
  choir = founding_choir(edit rng)
  former = boys_names[..10] + girls_names[..10]
  singer = recruit(choir, reputation, former, edit rng)
  expect 9 <= singer.age() <= 13
  expect choir.find(singer.name) is none and not former.has(singer.name)
}
