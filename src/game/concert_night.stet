// The concert that ends a term.
part of game

// On the night, each singer's readiness is off by up to this much in each passage.
pub const max_nerves = 8

// The nerves of a term's first, second and third song. No order changes what they're drawn from.
fn concert_nerves(seed: u64, term: Term, singers: Size) -> List<Nerves> {
  var rng = dice(seed, term, :nerves)
  var songs = List.filled(longest_program, no_nerves(singers))
  for edit song in songs {
    for edit passage in song {
      for edit singer in passage { singer = rng.between(-max_nerves, max_nerves) }
    }
  }

  songs
}

fn Game.is_cup_night(self) -> Bool { @cup.is_entered and is_cup_term(@term) }

spec fn Game.faces_the_adjudicator(self) -> Bool { @cup.is_entered and @term % 3 == 2 }

pub data Evening { concert: Concert, verdict: Verdict?, news: List<News> }

// Sings the program, and then moves on to the next term if there is one.
pub fn Game.hold_concert(edit self) -> Evening {
  claim fails
    == ((old @past).size == 30
      or (old @program).is_empty()
      or ((old self).faces_the_adjudicator()
        and not (old @program).has((old @cup).contest().test_piece)))
  claim if fails { identical(self, old self) } else { @past.size == old @past.size + 1 }
  claim identical(@practice, old @practice) and identical(@chalk, old @chalk)

  // The concert is sung by the choir as it stood that night, before anyone grew.
  claim if succeeds {
    identical(result.concert.members, old @choir.members)
      and result.concert.performances.size == old @program.size
      and every at, performance in result.concert.performances {
        nerves = concert_nerves(@seed, old @term, old @choir.members.size)[at]
        keeps_the_rules(result.concert.members, @practice, nerves, performance)
      }
  }

  // It sings the program, in order, and each song is as it's written in the library.
  claim if succeeds {
    every at, performance in result.concert.performances {
      performance.song.id == (old @program)[at]
        and (old @library).has(performance.song)
        and performance.appeal == appeal(performance.song, old @term, old @past)
    }
  }

  // The town remembers it as it was, and forgets no earlier one.
  claim if succeeds {
    result.concert.term == old @term
      and @past
        == old @past
          + [PastConcert { term: old @term, songs: old @program, score: result.concert.score() }]
  }

  // The next term has six hours and one more song, in the mood of its occasion.
  claim if succeeds and old @term < 29 {
    @term == old @term + 1
      and @hours_left == 6
      and @library.size == old @library.size + 1
      and (old @library).is_prefix_of(@library)
      and @library[@library.size - 1].mood == occasion(@term).mood
  }

  // The holidays go by their rules, and there are none after the last concert.
  claim if succeeds {
    if old @term < 29 {
      keeps_the_holiday_rules(
        old @choir.members,
        old @choir.admitted,
        @choir.members,
        result.news,
        old @term,
      )
    } else {
      result.news.is_empty()
    }
  }

  // The adjudicator hears just an entered choir's summer concert, and judges that very singing
  // against the contest that was announced. No earlier verdict is lost or changed.
  claim if succeeds {
    (result.verdict is not none) == (old self).faces_the_adjudicator()
  }

  claim if succeeds {
    if result.verdict is some(verdict) {
      verdict.year == old @term / 3 + 1
        and verdict.contest == (old @cup).contest()
        and are_earned(verdict.marks, result.concert.performances, verdict.contest.test_piece)
        and @cup.verdicts == old @cup.verdicts + [verdict]
    } else {
      @cup.verdicts == old @cup.verdicts
    }
  }

  // A win adds to the reputation after the concert's own change, and nothing else does.
  claim if succeeds {
    bonus = if result.verdict is some(verdict) and beats_the_mark(verdict) { 10 } else { 0 }
    @reputation == min((3 * old @reputation + result.concert.score() + 2) / 4 + bonus, 100)
  }

  // The contest and the entry stand until a new year begins.
  claim if succeeds and old @term % 3 == 2 and old @term < 29 {
    is_next_year(@cup, old @cup.contests, result.verdict, @library)
  } else {
    @cup.contests == old @cup.contests and @cup.is_entered == old @cup.is_entered
  }

  claim if succeeds { @program.is_empty() }
  claim @seed == old @seed

  if @is_over() { fail Refusal.game_over }
  if @program.is_empty() { fail Refusal.no_program }
  if @is_cup_night() and not @program.has(@cup.contest().test_piece) { fail Refusal.no_test_piece }

  nerves = concert_nerves(@seed, @term, @choir.members.size)
  performances = List.filled_by(@program.size, at => {
    song = @song(@program[at])
    perform(@choir.members, @practice, song, appeal(song, @term, @past), nerves[at])
  })

  concert = Concert { term: @term, members: @choir.members, performances }

  @reputation = (3 * @reputation + concert.score() + 2) / 4
  verdict = if @is_cup_night() { @cup.judge(concert) } else { none }
  if verdict is some(judged) and judged.is_won() {
    @reputation = adjusted(@reputation, winner_reputation)
  }

  @past.push(PastConcert { term: @term, songs: @program, score: concert.score() })
  @program = []
  if @term == term_count - 1 { return Evening { concert, verdict, news: [] } }

  @term += 1
  news = @begin_term(concert, verdict)
  Evening { concert, verdict, news }
}
