// The state of a game, and the orders that change it.
import random { Rng }
import ./adjudicator { are_earned }
import ./calendar { Term, is_cup_term, occasion, season, term_count, year }
import ./chalk { Chalk }
import ./choir { Choir, SingerId, has_same_parts, is_assigned }
import ./composer { compose, new_title }
import ./concerts {
  Concert, Nerves, PastConcert, appeal, keeps_the_rules, longest_program, no_nerves, perform,
  shortest_program,
}
import ./cup {
  Cup, Verdict, beats_the_mark, is_first_year, is_next_year, late_withdrawal_cost,
  winner_reputation,
}
import ./growth { Leaver, News, keeps_the_holiday_rules, leavers, pass_term, warns_of_all_at_risk }
import ./music { Part }
import ./practice { Practice, attends, known_after }
import ./recruits { founding_choir }
import ./risers { Place, places_per_row }
import ./singers { Percent, adjusted }
import ./songs { Grade, Mood, Song, SongId }

pub const hours_per_term = 6
pub type Hours = Int where 0 <= it <= hours_per_term

const first_songs: List<(Mood, Grade)> = [
  (:tender, 1),
  (:joyful, 1),
  (:playful, 1),
  (:solemn, 1),
  (:joyful, 2),
  (:tender, 2),
  (:solemn, 2),
  (:playful, 2),
  (:tender, 3),
]

// On the night, each singer's readiness is off by up to this much in each passage.
pub const max_nerves = 8

pub type Game {
  pub readonly seed: u64,
  pub readonly term: Term = 0,
  pub readonly hours_left: Hours = hours_per_term,
  pub readonly reputation: Percent = 30,
  pub readonly choir: Choir,
  pub readonly chalk: Chalk? = none,
  pub readonly library: List<Song>,  // Song n is at n - 1.
  pub readonly program: List<SongId> = [],
  pub readonly practice: Practice = Practice.new(),
  pub readonly past: List<PastConcert> = [],
  pub readonly leavers: List<Leaver> = [],
  pub readonly cup: Cup,
}
  // Each earlier term had exactly one concert, and so has the last once the game is over.
  claim @past.size == @term or (@past.size == 30 and @term == 29)
  claim every at, concert in @past { concert.term == at }
  claim 12 <= @choir.members.size <= 19
  // A song is found by its number, which no other song has.
  claim every at, song in @library { Int(song.id) == at + 1 }
  // The program is two or three different songs, once it's been picked.
  claim @program.is_empty() or is_a_program(@program)
  // A child who has yet to join has nobody's practice waiting for them.
  claim every singer: SingerId, song: SongId, part: Part {
    Int(singer) < @choir.admitted or @practice.of(singer, song, part) == 0
  }
  // Nor is there a chalk mark waiting for them.
  claim if @chalk is some(chalk) {
    every singer: SingerId { Int(singer) < @choir.admitted or chalk.mark(singer) is none }
  }

spec fn is_a_program(songs: [SongId]) -> Bool {
  2 <= songs.size <= 3 and every a in 0..songs.size {
    every b in 0..a { songs[a] != songs[b] }
  }
}

// Each use of chance has its own numbers in each term, so no order can change what another draws.
type Chance = children | music | nerves

fn dice(seed: u64, term: Term, chance: Chance) -> Rng {
  random.stream(seed, term * Chance.all.size + Int(chance))
}

// The nerves of a term's first, second and third song. No order changes what they're drawn from.
fn concert_nerves(seed: u64, term: Term, singers: Size) -> List<Nerves> {
  var rng = dice(seed, term, :nerves)
  var songs = List.filled(longest_program, no_nerves(singers))
  for edit song in songs {
    for edit passage in song {
      for edit singer in passage { singer = rng.between(-max_nerves, max_nerves) }
    }
  }

  songs
}

pub fn Game.new(seed: u64) -> Game {
  claim result.seed == seed and result.past.is_empty() and result.hours_left == 6
  claim is_first_year(result.cup, result.library)
  claim result.chalk is none
  claim warns_of_all_at_risk([], result.choir.members)  // So nobody starts out needing a warning.
  claim every singer: SingerId, song: SongId, part: Part {
    result.practice.of(singer, song, part) == 0
  }

  var children = dice(seed, 0, :children), music = dice(seed, 0, :music)
  var library = List<Song>()
  for (mood, grade) in first_songs { add_song(edit library, mood, grade, edit music) }
  cup = Cup.new(library)
  Game { seed, choir: founding_choir(edit children), library, cup }
}

fn add_song(edit library: List<Song>, mood: Mood, grade: Grade, edit rng: Rng) {
  claim library.size == old library.size + 1 and (old library).is_prefix_of(library)
  claim Int(library[library.size - 1].id) == library.size and library[library.size - 1].mood == mood

  title = new_title(mood, library, edit rng)
  library.push(compose(SongId(library.size + 1), title, mood, grade, edit rng))
}

pub fn Game.is_over(self) -> Bool { @past.size == term_count }

pub fn Game.song(self, id: SongId) -> read Song { @library[Int(id) - 1] }

// A singer is a position in the choir's members.
pub type Order =
  | program(List<SongId>)
  | assign(singers: List<Size>, part: Part, song: SongId?)  // With no song, it's for all of them.
  | stand(singers: List<Size>, first: Place)  // They go side by side, from that place to the right.
  | chalk  // Marks where everyone stands.
  | restore  // Sends them back to their marks.
  | rehearse(song: SongId, section: Part?)  // With no section, it's for everyone.
  | coach(singer: Size)
  | enter  // For this year's cup.
  | withdraw

pub fn Order.takes_an_hour(self) -> Bool { self is :rehearse(_, _) | :coach(_) }

pub table Refusal  | message: Str {
  program_size     | "A program is two or three songs."
  repeated_song    | "A song can be in the program only once."
  repeated_singer  | "A singer can stand in only one place."
  row_too_short    | "They'd run off the end of the row."
  not_chalked      | "Chalk the places first."
  no_hours         | "This term's rehearsal hours are all gone."
  empty_section    | "Nobody has that part in that song."
  nothing_to_learn | "There's nothing left to learn there, so keep the hour."
  no_program       | "Pick a program first, as in: program 1 2 3"
  already_entered  | "You're already entered."
  entries_closed   | "Entries are closed."
  not_entered      | "You aren't entered."
  no_test_piece    | "Put the test piece in the program, or withdraw."
  game_over        | "Your ten years are over."
}

fn Game.refusal(self, order: Order) -> Refusal? {
  if @is_over() { return :game_over }
  if order.takes_an_hour() and @hours_left == 0 { return :no_hours }
  match order {
    :program(songs) => {
      if not shortest_program <= songs.size <= longest_program { return :program_size }
      if Set.of(songs).size < songs.size { return :repeated_song }
    }
    :assign(_, _, _) => {}
    :stand(singers, first) => {
      if Set.of(singers).size < singers.size { return :repeated_singer }
      if first.column + singers.size > places_per_row { return :row_too_short }
    }
    :chalk => {}
    :restore => if @chalk is none { return :not_chalked }
    :rehearse(song, section) => {
      attending = @choir.members.filter(member => attends(member, song, section))
      if attending.is_empty() { return :empty_section }
      if attending.all(member => @practice.known_by(member, song) == 100) {
        return :nothing_to_learn
      }
    }
    :coach(at) => {
      singer = @choir.members[at].singer
      if singer.coached() == singer { return :nothing_to_learn }
    }
    :enter => {
      if @cup.is_entered { return :already_entered }
      if is_cup_term(@term) { return :entries_closed }
    }
    :withdraw => if not @cup.is_entered { return :not_entered }
  }

  none
}

// An hour can be spent if there's one left, and somebody would learn from it.
spec fn Game.allows(self, order: Order) -> Bool {
  @past.size < 30 and match order {
    :program(songs) => is_a_program(songs)
    :assign(_, _, _) => true
    :stand(singers, first) => first.column + singers.size <= 7 and every a in 0..singers.size {
      every b in 0..a { singers[a] != singers[b] }
    }
    :chalk => true
    :restore => @chalk is not none
    :rehearse(song, section) => @hours_left > 0 and any member in @choir.members {
      known = @practice.of(member.id, song, member.part(song))
      known_after(known, member.part(song), section) > known
    }
    :coach(at) => @hours_left > 0
      and at < @choir.members.size
      and (@choir.members[at].singer.ear < 100 or @choir.members[at].singer.confidence < 100)
    :enter => not @cup.is_entered and @term % 3 != 2
    :withdraw => @cup.is_entered
  }
}

spec fn is_along(first: Place, steps: Int, place: Place) -> Bool {
  place.row == first.row and place.column == first.column + steps
}

pub fn Game.obey(edit self, order: Order) {
  // Every order that the rules allow is obeyed, and one that's refused costs nothing.
  claim succeeds == (old self).allows(order)
  claim if fails { identical(self, old self) }

  // Only a rehearsal touches what anyone has rehearsed, so a change of part never does.
  claim order is :rehearse(_, _) or identical(@practice, old @practice)

  // A rehearsal teaches only its own song, and only the part that each singer has in it now.
  claim every singer: SingerId, song: SongId, part: Part {
    @practice.of(singer, song, part) == (old @practice).of(singer, song, part)
      or (order is :rehearse(rehearsed, _)
        and rehearsed == song
        and any member in @choir.members { member.id == singer and member.part(song) == part })
  }

  // It adds one hour's worth to what they knew of that part.
  claim if succeeds and order is :rehearse(song, section) {
    every member in @choir.members {
      part = member.part(song)
      @practice.of(member.id, song, part)
        == known_after((old @practice).of(member.id, song, part), part, section)
    }
  }

  // Each rehearsal or lesson takes an hour that was left, and nothing else takes any time.
  claim if succeeds and order is :rehearse(_, _) | :coach(_) {
    old @hours_left >= 1 and @hours_left == old @hours_left - 1
  } else {
    @hours_left == old @hours_left
  }

  // Nobody joins or leaves, and only a lesson changes a singer.
  claim @choir.members.size == old @choir.members.size
  claim every at, before in old @choir.members {
    is_coached = succeeds and order == :coach(at)
    @choir.members[at].id == before.id
      and @choir.members[at].singer
        == if is_coached { before.singer.coached() } else { before.singer }
  }

  // Parts change only for those who are assigned one, and only in the songs that it's for.
  claim every at, before in old @choir.members {
    if succeeds and order is :assign(singers, part, song) and singers.has(at) {
      is_assigned(before, @choir.members[at], part, song)
    } else {
      has_same_parts(before, @choir.members[at])
    }
  }

  // Singers stand where they're told to, and anyone else moves only to make room for them. Who
  // moves for `restore` is claimed below.
  claim if succeeds and order is :stand(singers, first) {
    every step, at in singers { is_along(first, step, @choir.members[at].place) }
  }

  claim every at, before in old @choir.members {
    @choir.members[at].place == before.place
      or order is :restore
      or (order is :stand(singers, first)
        and (singers.has(at)
          or (before.place.row == first.row
            and 0 <= before.place.column - first.column < singers.size)))
  }

  // The marks are where everyone stood at the last `chalk`, and `restore` sends them back there.
  claim if succeeds and order is :chalk {
    @chalk is some(chalk) and chalk.shows(old @choir.members)
  } else {
    identical(@chalk, old @chalk)
  }

  claim if succeeds and order is :restore {
    @chalk is some(chalk) and chalk.is_restored(old @choir.members, @choir.members)
  }

  // The program is the last one that the player picked, and no order touches the library or the
  // past.
  claim @program == if succeeds and order is :program(songs) { songs } else { old @program }
  claim @library == old @library and @past == old @past
  claim @term == old @term and @seed == old @seed

  // The choir is entered just when the player says so, and no order changes what it's up against.
  claim @cup.is_entered
    == if succeeds and order is :enter | :withdraw { order is :enter } else { old @cup.is_entered }
  claim @cup.contests == old @cup.contests and @cup.verdicts == old @cup.verdicts

  // Only a withdrawal in summer costs any reputation.
  claim if succeeds and order is :withdraw and @term % 3 == 2 {
    @reputation == max(old @reputation - 5, 0)
  } else {
    @reputation == old @reputation
  }

  if @refusal(order) is some(reason) { fail reason }
  if order.takes_an_hour() { @hours_left -= 1 }
  match order {
    :program(songs) => @program = songs
    :assign(singers, part, song) => for at in singers { @choir.assign(at, part, song) }
    :stand(singers, first) => for step, at in singers {
      @choir.stand(at, Place { ..first, column: first.column + step })
    }
    :chalk => @chalk = Chalk.new(@choir)
    :restore => if @chalk is some(chalk) { chalk.restore(edit @choir) }
    :rehearse(song, section) => @practice.rehearse(@choir.members, song, section)
    :coach(at) => @choir.update(at, @choir.members[at].singer.coached())
    :enter => @cup.enter()
    :withdraw => {
      @cup.withdraw()
      if is_cup_term(@term) { @reputation = adjusted(@reputation, -late_withdrawal_cost) }
    }
  }
}

fn Game.is_cup_night(self) -> Bool { @cup.is_entered and is_cup_term(@term) }

spec fn Game.faces_the_adjudicator(self) -> Bool { @cup.is_entered and @term % 3 == 2 }

pub data Evening { concert: Concert, verdict: Verdict?, news: List<News> }

// Sings the program, and then moves on to the next term if there is one.
pub fn Game.hold_concert(edit self) -> Evening {
  claim fails
    == ((old @past).size == 30
      or (old @program).is_empty()
      or ((old self).faces_the_adjudicator()
        and not (old @program).has((old @cup).contest().test_piece)))
  claim if fails { identical(self, old self) } else { @past.size == old @past.size + 1 }
  claim identical(@practice, old @practice) and identical(@chalk, old @chalk)

  // The concert is sung by the choir as it stood that night, before anyone grew.
  claim if succeeds {
    identical(result.concert.members, old @choir.members)
      and result.concert.performances.size == old @program.size
      and every at, performance in result.concert.performances {
        nerves = concert_nerves(@seed, old @term, old @choir.members.size)[at]
        keeps_the_rules(result.concert.members, @practice, nerves, performance)
      }
  }

  // It sings the program, in order, and each song is as it's written in the library.
  claim if succeeds {
    every at, performance in result.concert.performances {
      performance.song.id == (old @program)[at]
        and (old @library).has(performance.song)
        and performance.appeal == appeal(performance.song, old @term, old @past)
    }
  }

  // The town remembers it as it was, and forgets no earlier one.
  claim if succeeds {
    result.concert.term == old @term
      and @past
        == old @past
          + [PastConcert { term: old @term, songs: old @program, score: result.concert.score() }]
  }

  // The next term has six hours and one more song, in the mood of its occasion.
  claim if succeeds and old @term < 29 {
    @term == old @term + 1
      and @hours_left == 6
      and @library.size == old @library.size + 1
      and (old @library).is_prefix_of(@library)
      and @library[@library.size - 1].mood == occasion(@term).mood
  }

  // The holidays go by their rules, and there are none after the last concert.
  claim if succeeds {
    if old @term < 29 {
      keeps_the_holiday_rules(
        old @choir.members,
        old @choir.admitted,
        @choir.members,
        result.news,
        old @term,
      )
    } else {
      result.news.is_empty()
    }
  }

  // The adjudicator hears just an entered choir's summer concert, and judges that very singing
  // against the contest that was announced. No earlier verdict is lost or changed.
  claim if succeeds {
    (result.verdict is not none) == (old self).faces_the_adjudicator()
  }

  claim if succeeds {
    if result.verdict is some(verdict) {
      verdict.year == old @term / 3 + 1
        and verdict.contest == (old @cup).contest()
        and are_earned(verdict.marks, result.concert.performances, verdict.contest.test_piece)
        and @cup.verdicts == old @cup.verdicts + [verdict]
    } else {
      @cup.verdicts == old @cup.verdicts
    }
  }

  // A win adds to the reputation after the concert's own change, and nothing else does.
  claim if succeeds {
    bonus = if result.verdict is some(verdict) and beats_the_mark(verdict) { 10 } else { 0 }
    @reputation == min((3 * old @reputation + result.concert.score() + 2) / 4 + bonus, 100)
  }

  // The contest and the entry stand until a new year begins.
  claim if succeeds and old @term % 3 == 2 and old @term < 29 {
    is_next_year(@cup, old @cup.contests, result.verdict, @library)
  } else {
    @cup.contests == old @cup.contests and @cup.is_entered == old @cup.is_entered
  }

  claim if succeeds { @program.is_empty() }
  claim @seed == old @seed

  if @is_over() { fail Refusal.game_over }
  if @program.is_empty() { fail Refusal.no_program }
  if @is_cup_night() and not @program.has(@cup.contest().test_piece) { fail Refusal.no_test_piece }

  nerves = concert_nerves(@seed, @term, @choir.members.size)
  performances = List.filled_by(@program.size, at => {
    song = @song(@program[at])
    perform(@choir.members, @practice, song, appeal(song, @term, @past), nerves[at])
  })

  concert = Concert { term: @term, members: @choir.members, performances }

  @reputation = (3 * @reputation + concert.score() + 2) / 4
  verdict = if @is_cup_night() { @cup.judge(concert) } else { none }
  if verdict is some(judged) and judged.is_won() {
    @reputation = adjusted(@reputation, winner_reputation)
  }

  @past.push(PastConcert { term: @term, songs: @program, score: concert.score() })
  @program = []
  if @term == term_count - 1 { return Evening { concert, verdict, news: [] } }

  @term += 1
  news = @begin_term(concert, verdict)
  Evening { concert, verdict, news }
}

fn Game.begin_term(edit self, last_concert: Concert, verdict: Verdict?) -> List<News> {
  proved require if verdict is some(judged) { judged.contest == @cup.contest() }
  proved require identical(@choir.members, last_concert.members)
  claim keeps_the_holiday_rules(
    last_concert.members,
    old @choir.admitted,
    @choir.members,
    result,
    last_concert.term,
  )
  claim @hours_left == 6
  claim @library.size == old @library.size + 1 and (old @library).is_prefix_of(@library)
  claim @library[@library.size - 1].mood == occasion(@term).mood
  claim @cup.verdicts == old @cup.verdicts
  claim if @term % 3 == 0 {
    is_next_year(@cup, old @cup.contests, verdict, @library)
  } else {
    @cup == old @cup
  }

  var children = dice(@seed, @term, :children), music = dice(@seed, @term, :music)
  @hours_left = hours_per_term

  // Each term brings a song for its occasion, and they get harder over the years.
  grade = music.between(2 + year(@term) / 6, min(3 + year(@term) / 3, 5))
  add_song(edit @library, occasion(@term).mood, grade, edit music)
  if season(@term) is :autumn { @cup.begin_year(verdict, @library) }

  former_names = @leavers.map(leaver => leaver.singer.name)
  news = pass_term(edit @choir, last_concert, @reputation, former_names, edit children)
  @leavers.append(leavers(news))
  news
}
