import ./choir { Choir }
import ./samples { sample_choir, sample_song }

fn sing(choir: Choir, practice: Practice = Practice.new(), nerves: Int = 0) -> List<Sung> {
  song = sample_song()
  drawn = List.filled(choir.members.size, nerves)
  sing_passage(choir.members, practice, song, song.passages[0], drawn)
}

test "a weak singer copies a strong neighbor who sings another line" {
  sung = sing(sample_choir([("Ada", :soprano, 20, "A1"), ("Bea", :alto, 80, "A2")]))
  expect sung[0] == Sung { outcome: :follows(1), part: :alto, notes: [69; 8] }
  expect sung[1] == Sung { outcome: :holds, part: :alto, notes: [69; 8] }
}

test "one empty place puts a neighbor out of earshot" {
  sung = sing(sample_choir([("Ada", :soprano, 20, "A1"), ("Bea", :alto, 100, each("A3", "C1"))]))
  expect sung[0] == Sung { outcome: :lost, part: none, notes: [none; 8] }
}

test "a follower doesn't pass the line on" {
  sung = sing(sample_choir([
    ("Ada", :soprano, 20, "A1"),
    ("Bea", :soprano, 20, "A2"),
    ("Cy", :alto, 80, "A3"),
  ]))
  expect sung.map(one => one.outcome) == [:lost, :follows(2), :holds]
}

test "the loudest neighbor wins, and in a tie, the one on the same part" {
  (strength, place, leader) = each((81, "B1", 1), (80, "B1", 2), (79, "B1", 2), (100, "A2", 2))
  choir = sample_choir([
    ("Ada", :soprano, 20, "B2"),
    ("Bea", :alto, strength, place),
    ("Cy", :soprano, 80, "B3"),
  ])
  expect sing(choir)[0].outcome == :follows(leader)
}

test "a singer who's pulled sings only what they can reach" {
  sung = sing(sample_choir([
    ("Ada", :soprano, 20, "A1"),
    ("Ben", :bass, 80, "A2"),
    ("Cal", :bass, 20, "C6"),
    ("Dot", :soprano, 80, "C7"),
  ]))
  expect sung[0] == Sung { outcome: :follows(1), part: :bass, notes: [60; 8] }
  expect sung[2] == Sung { outcome: :follows(3), part: :soprano, notes: [none; 8] }
}

test "nobody leads with a line that they can't voice" {
  var choir = sample_choir([("Ada", :alto, 0, "A1"), ("Ben", :bass, 100, "A2")])
  var practice = Practice.new()
  choir.assign(1, :soprano, none)
  for _ in 0..3 { practice.rehearse(choir.members, sample_song().id, :soprano) }
  expect sing(choir, practice).map(one => one.outcome) == [:lost, :lost]
}

test "practice holds a singer to their line, but only on the part that they practiced" {
  var choir = sample_choir([("Ada", :soprano, 30, "A1")]), practice = Practice.new()
  practice.rehearse(choir.members, sample_song().id, :soprano)
  expect sing(choir, practice)[0].outcome == :holds
  choir.assign(0, :alto, none)
  expect sing(choir, practice)[0].outcome == :lost
}

test "practice of the usual part is no help to a singer who has another for one song" {
  var choir = sample_choir([("Ada", :soprano, 49, "A1")]), practice = Practice.new()
  for _ in 0..3 { practice.rehearse(choir.members, sample_song().id, :soprano) }
  choir.assign(0, :alto, sample_song().id)
  expect sing(choir, practice)[0].outcome == :lost
  expect sing(choir, practice, nerves: 1)[0].outcome == :holds
}

test "nerves decide for a singer who's on the edge" {
  choir = sample_choir([("Ada", :soprano, 50, "A1")])
  expect sing(choir, nerves: 0)[0].outcome == :holds and sing(choir, nerves: -1)[0].outcome == :lost
}
