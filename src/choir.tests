import ./samples { sample_singer }

fn trio() -> Choir {
  var choir = Choir.new()
  choir.admit(sample_singer("Ada", :soprano, 50))
  choir.admit(sample_singer("Bea", :soprano, 50))
  choir.admit(sample_singer("Cal", :bass, 50))
  choir
}

fn Choir.places(self) -> List<Text> { @members.map(member => member.place.text()) }

test "newcomers stand with their own section" {
  choir = trio()
  expect choir.places() == ["A1", "B1", "A7"]
  expect choir.find("cAL") == 2 and choir.find("Ca") is none
}

test "moving to a place that's taken swaps the two singers" {
  var choir = trio()
  choir.stand(0, Place { row: 0, column: 6 })
  expect choir.places() == ["A7", "B1", "A1"]
  choir.stand(1, Place { row: 2, column: 3 })
  choir.stand(1, Place { row: 2, column: 3 })
  expect choir.places() == ["A7", "C4", "A1"]
}

test "a part in one song leaves the others alone, until a new section replaces it" {
  var choir = trio()
  choir.assign(0, :alto, SongId(2))
  expect choir.members[0].part(SongId(1)) == :soprano and choir.members[0].part(SongId(2)) == :alto
  choir.assign(0, :tenor, none)
  expect choir.members[0].part(SongId(1)) == :tenor and choir.members[0].part(SongId(2)) == :tenor
}
