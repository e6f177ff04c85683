// The concert that ends a term.
part of game

// On the night, each singer's readiness is off by up to this much in each passage.
pub const max_nerves = 8

// The nerves of a term's first, second and third song. No order changes what they're drawn from.
fn concert_nerves(seed: u64, term: Term, singers: Size) -> List<Nerves> {
  var rng = dice(seed, term, :nerves)
  var songs = List.filled(longest_program, no_nerves(singers))
  for edit song in songs {
    for edit passage in song {
      for edit singer in passage { singer = rng.between(-max_nerves, max_nerves) }
    }
  }

  songs
}

fn Game.is_cup_night(self) -> Bool { @cup.is_entered and is_cup_term(@term) }

fn Game.concert_refusal(self) -> Refusal? {
  if @is_over() { return :game_over }
  if @program.is_empty() { return :no_program }
  if @is_cup_night() and not @program.has(@cup.contest().test_piece) { return :no_test_piece }
  none
}

fn Game.sing_program(self) -> Concert {
  claim sings_the_program(self, result)

  nerves = concert_nerves(@seed, @term, @choir.members.size)
  performances = List.filled_by(@program.size, at => {
    song = @song(@program[at])
    perform(@choir.members, @practice, song, appeal(song, @term, @past), nerves[at])
  })

  Concert { term: @term, members: @choir.members, performances }
}

pub data Evening { concert: Concert, verdict: Verdict?, news: List<News> }

// Sings the program, and then moves on to the next term if there is one.
pub fn Game.hold_concert(edit self) -> Evening {
  claim succeeds == (old self).allows_concert()
  claim if fails { identical(self, old self) }
  claim identical(@practice, old @practice) and identical(@chalk, old @chalk) and @seed == old @seed

  // Each subject's rules are below, and those of the holidays are in holidays.stet.
  claim if succeeds { sings_the_program(old self, result.concert) }
  claim if succeeds { remembers_the_concert(old self, result, self) }
  claim if succeeds { judges_the_cup(old self, result, self) }
  claim if succeeds { moves_on_or_ends(old self, result, self) }

  if @concert_refusal() is some(reason) { fail reason }
  concert = @sing_program()

  @reputation = (3 * @reputation + concert.score() + 2) / 4
  verdict = if @is_cup_night() { @cup.judge(concert) } else { none }
  if verdict is some(judged) and judged.is_won() {
    @reputation = adjusted(@reputation, winner_reputation)
  }

  @past.push(PastConcert { term: @term, songs: @program, score: concert.score() })
  @program = []
  if @term == term_count - 1 { return Evening { concert, verdict, news: [] } }

  @term += 1
  news = @begin_term(concert, verdict)
  Evening { concert, verdict, news }
}

spec fn Game.faces_the_adjudicator(self) -> Bool { @cup.is_entered and @term % 3 == 2 }

spec fn Game.allows_concert(self) -> Bool {
  @past.size < 30
    and not @program.is_empty()
    and (not @faces_the_adjudicator() or @program.has(@cup.contest().test_piece))
}

// The choir sings as it stood that night, before anyone grew. It sings the program in order, and
// each song is as it's written in the library.
spec fn sings_the_program(game: Game, concert: Concert) -> Bool {
  nerves = concert_nerves(game.seed, game.term, game.choir.members.size)
  concert.term == game.term
    and identical(concert.members, game.choir.members)
    and concert.performances.size == game.program.size
    and every at, performance in concert.performances {
      performance.song.id == game.program[at]
        and game.library.has(performance.song)
        and performance.appeal == appeal(performance.song, game.term, game.past)
        and keeps_the_rules(concert.members, game.practice, nerves[at], performance)
    }
}

// The town remembers the concert as it was, and forgets no earlier one. A win adds to the
// reputation after the concert's own change, and nothing else does.
spec fn remembers_the_concert(before: Game, evening: Evening, after: Game) -> Bool {
  score = evening.concert.score()
  bonus = if evening.verdict is some(verdict) and beats_the_mark(verdict) { 10 } else { 0 }
  after.past == before.past + [PastConcert { term: before.term, songs: before.program, score }]
    and after.reputation == min((3 * before.reputation + score + 2) / 4 + bonus, 100)
}

// The adjudicator hears just an entered choir's summer concert, and judges that very singing
// against the contest that was announced. No earlier verdict is lost or changed.
spec fn judges_the_cup(before: Game, evening: Evening, after: Game) -> Bool {
  if evening.verdict is some(verdict) {
    before.faces_the_adjudicator()
      and verdict.year == before.term / 3 + 1
      and verdict.contest == before.cup.contest()
      and are_earned(verdict.marks, evening.concert.performances, verdict.contest.test_piece)
      and after.cup.verdicts == before.cup.verdicts + [verdict]
  } else {
    not before.faces_the_adjudicator() and after.cup.verdicts == before.cup.verdicts
  }
}

// The program is cleared, and the holidays lead to the next term. The last concert has none.
spec fn moves_on_or_ends(before: Game, evening: Evening, after: Game) -> Bool {
  after.program.is_empty()
    and if before.term < 29 {
      after.term == before.term + 1
        and begins_the_term(before, evening.verdict, evening.news, after)
    } else {
      evening.news.is_empty() and keeps_the_contest(before.cup, after.cup)
    }
}
