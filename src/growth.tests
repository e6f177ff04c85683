import ./concerts { no_nerves, perform }
import ./practice { Practice }
import ./recruits
import ./samples { sample_choir, sample_singer, sample_song }

fn sing_and_grow(edit choir: Choir, term: Term, reputation: Percent = 30) -> List<News> {
  performance =
    perform(choir.members, Practice.new(), sample_song(), 50, no_nerves(choir.members.size))
  concert = Concert { term, members: choir.members, performances: [performance] }
  var rng = random.new(term)
  pass_term(edit choir, concert, reputation, [], edit rng)
}

test "holding a line builds a singer up, and straying wears them down" {
  singer = sample_singer("Ada", :alto, 60)
  after = [Showing.held, :leaned, :pulled, :lost].map(showing => grown(singer, [showing]))
  expect after.map(each => (each.ear, each.confidence)) == [(62, 70), (61, 58), (61, 45), (61, 45)]
}

test "a star is announced in their last year, and graduates after its summer" {
  var choir = sample_choir([("Ada", :soprano, 90, "A1")])  // She has just turned sixteen.
  for term in 0..6 {
    expect final_year(choir.members[0].singer, term) == 2
    news = sing_and_grow(edit choir, term)
    expect news.any(item => item is :last_year(singer) and singer.name == "Ada") == (term == 2)
    expect news.any(item => item is :graduated(singer) and singer.name == "Ada") == (term == 5)
    expect (choir.find("Ada") is none) == (term == 5)
  }
}

test "a singer who's always lost gives a warning, and then gives up" {
  var choir = sample_choir([("Ada", :soprano, 24, "C7")])
  expect sing_and_grow(edit choir, 0).any(item => item is :losing_heart(_))
  for at in reverse 1..choir.members.size { choir.release(at) }
  expect sing_and_grow(edit choir, 1).any(item => item is :gave_up(singer) and singer.name == "Ada")
  expect choir.find("Ada") is none
}

test "a breaking voice is in the news, and stays on its old part" {
  var choir = sample_choir([("Ben", :soprano, 60, "A1")])
  choir.update(0, Singer { ..sample_singer("Ben", :bass, 60), age_in_terms: 38 })
  expect sing_and_grow(edit choir, 0)
    .any(item => item is :voice_changed(singer) and singer.stage() is :slipping)
  expect choir.members[0].section == :soprano
}

test "a good name brings more children in the autumn" {
  (term, reputation, size) = each((0, 100, 12), (2, 0, 13), (2, 100, 19))
  var choir = sample_choir([("Ada", :soprano, 90, "A1")])
  _ = sing_and_grow(edit choir, term, reputation)
  expect choir.members.size == size and Set.of(choir.names()).size == size
}

test "singers graduate in the year that the roster gave" (seed: u64) {
  var rng = random.new(seed)
  var choir = recruits.founding_choir(edit rng)
  for term in 0..9 {
    promised = choir.members.filter(
      member => term % 3 == 2 and final_year(member.singer, term) == year(term)
    )
    graduates = sing_and_grow(edit choir, term).filter_map(item => {
      if item is :graduated(singer) { copy singer.name } else { none }
    })

    expect graduates.sorted() == promised.map(member => copy member.singer.name).sorted()
  }
}

test "a singer who leans on the part that they have for one song hasn't strayed" {
  var choir = sample_choir([("Ada", :soprano, 40, "A1"), ("Bea", :alto, 80, "A2")])
  choir.assign(0, :alto, sample_song().id)
  _ = sing_and_grow(edit choir, 0)
  expect choir.members[0].singer.confidence == 42
}

test "a voice that cracks takes a quarter of its owner's confidence" {
  (age_in_terms, confidence) = each((38, 70), (39, 52), (40, 70))
  singer = Singer { ..sample_singer("Ben", :bass, 60), age_in_terms }
  expect grown(singer, [:held]).confidence == confidence
}

test "a star is news only once" {
  var choir = sample_choir([("Ada", :soprano, 89, "A1")])
  for term in 0..2 {
    news = sing_and_grow(edit choir, term)
    expect news.any(item => item is :became_star(singer) and singer.name == "Ada") == (term == 0)
  }
}
