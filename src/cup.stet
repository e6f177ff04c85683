// The County Cup: each year's contest, and how the choir has fared.
import ./adjudicator { Marks, adjudicate }
import ./calendar { year }
import ./concerts { Concert }
import ./songs { Grade, Song, SongId }

pub const late_withdrawal_cost = 5  // In reputation.
pub const winner_reputation = 10
pub const rival_rise = 5     // Added to a rival's mark each time that they're beaten.
pub const heavy_defeat = 30  // Losing by this much costs a class.

pub table Class | title: Str | top_grade: Grade | rival: Str          | first_mark: Int | points: Int {
  bronze        | "Bronze"   | 3                | "Millbrook Juniors" | 210             | 1
  silver        | "Silver"   | 4                | "Harbor Voices"     | 225             | 2
  gold          | "Gold"     | 5                | "Abbey Choristers"  | 240             | 3
}

// What's announced in the autumn, and stands for the year.
pub data Contest { class: Class, test_piece: SongId, mark_to_beat: Int }

pub data Verdict { year: Int, contest: Contest, marks: Marks }

pub fn Verdict.is_won(self) -> Bool {
  claim result == beats_the_mark(self)

  @marks.total() > @contest.mark_to_beat
}

spec fn lead(verdict: Verdict) -> Int {
  marks = verdict.marks
  marks.test_piece + marks.independence + marks.own_choice - verdict.contest.mark_to_beat
}

pub spec fn beats_the_mark(verdict: Verdict) -> Bool { lead(verdict) > 0 }

// How many classes a year takes the choir up, if there's a class to go to.
spec fn climb(verdict: Verdict?) -> Int {
  judged = verdict else return 0
  if lead(judged) > 0 { 1 } else if lead(judged) <= -30 { -1 } else { 0 }
}

pub fn Verdict.next_class(self) -> Class {
  claim Int(result) == min(max(Int(@contest.class) + climb(self), 0), 2)

  if @is_won() {
    if @contest.class is :bronze { :silver } else { :gold }
  } else if @marks.total() + heavy_defeat <= @contest.mark_to_beat {
    if @contest.class is :gold { :silver } else { :bronze }
  } else {
    @contest.class
  }
}

pub type Cup {
  pub readonly contests: List<Contest>,  // One for each year so far, entered or not.
  pub readonly is_entered: Bool = false,
  pub readonly verdicts: List<Verdict> = [],  // One for each year that was judged.
}
  claim @contests.size >= 1
  // No song is the test piece twice.
  claim every a in 0..@contests.size {
    every b in 0..a { @contests[a].test_piece != @contests[b].test_piece }
  }

// This song has never been set, and the class allows it.
spec fn is_eligible(song: Song, class: Class, earlier: [Contest]) -> Bool {
  song.grade <= 3 + Int(class) and every contest in earlier { contest.test_piece != song.id }
}

spec fn is_the_test_piece(id: SongId, library: [Song], class: Class, earlier: [Contest]) -> Bool {
  any piece in library {
    piece.id == id and is_eligible(piece, class, earlier) and every song in library {
      not is_eligible(song, class, earlier)
        or song.grade < piece.grade
        or (song.grade == piece.grade and Int(song.id) <= Int(id))
    }
  }
}

// The choir starts in Bronze, with no entry and no results.
pub spec fn is_first_year(cup: Cup, library: [Song]) -> Bool {
  cup.contests.size == 1
    and cup.contest().class == :bronze
    and cup.contest().mark_to_beat == 210
    and is_the_test_piece(cup.contest().test_piece, library, :bronze, [])
    and not cup.is_entered
    and cup.verdicts.is_empty()
}

// One more contest has been set, by the rules, after a year that ended with this verdict or none.
pub spec fn is_next_year(cup: Cup, earlier: [Contest], verdict: Verdict?, library: [Song]) -> Bool {
  now = cup.contest()
  wins = cup.verdicts.count(each => each.contest.class == now.class and beats_the_mark(each))
  earlier.size >= 1
    and cup.contests == earlier + [now]
    and Int(now.class) == min(max(Int(earlier[earlier.size - 1].class) + climb(verdict), 0), 2)
    and now.mark_to_beat == 210 + 15 * Int(now.class) + 5 * wins
    and is_the_test_piece(now.test_piece, library, now.class, earlier)
    and not cup.is_entered
}

pub fn Cup.new(library: [Song]) -> Cup {
  claim is_first_year(result, library)

  test_piece = choose_test_piece(library, :bronze, [])
  Cup { contests: [Contest { class: :bronze, test_piece, mark_to_beat: Class.bronze.first_mark }] }
}

// This year's.
pub fn Cup.contest(self) -> Contest { @contests[@contests.size - 1] }

// What the cups that have been won add to the final score.
pub fn Cup.points(self) -> Int {
  claim result
    == @verdicts.sum(each => if beats_the_mark(each) { Int(each.contest.class) + 1 } else { 0 })

  @verdicts.sum(verdict => if verdict.is_won() { verdict.contest.class.points } else { 0 })
}

pub fn Cup.enter(edit self) { @is_entered = true }
pub fn Cup.withdraw(edit self) { @is_entered = false }

// The contest stays as it was announced until the next year begins.
pub fn Cup.judge(edit self, concert: Concert) -> Verdict {
  marks = adjudicate(concert.performances, @contest().test_piece)
    else panic("an entered choir sings the test piece and another song")
  verdict = Verdict { year: year(concert.term), contest: @contest(), marks }
  @verdicts.push(verdict)
  verdict
}

fn choose_test_piece(library: [Song], class: Class, earlier: [Contest]) -> SongId {
  claim is_the_test_piece(result, library, class, earlier)

  allowed = library.filter(song => {
    song.grade <= class.top_grade and not earlier.any(contest => contest.test_piece == song.id)
  })

  hardest = allowed.max_by(song => (song.grade, Int(song.id)))
    else panic("the first year brings eleven songs that any class allows, for ten contests")
  hardest.id
}

// `verdict` is that of the year that has ended, and the library already has the autumn's new song.
pub fn Cup.begin_year(edit self, verdict: Verdict?, library: [Song]) {
  proved require if verdict is some(judged) { judged.contest == @contest() }
  claim is_next_year(self, old @contests, verdict, library)

  class = verdict.map(judged => judged.next_class()) else @contest().class
  wins = @verdicts.count(each => each.contest.class == class and each.is_won())
  test_piece = choose_test_piece(library, class, @contests)
  @contests.push(Contest { class, test_piece, mark_to_beat: class.first_mark + rival_rise * wins })
  @is_entered = false
}
