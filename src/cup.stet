// The County Cup: each year's contest, and how the choir has fared.
import ./adjudicator { Marks, adjudicate }
import ./calendar { year }
import ./concerts { Concert }
import ./songs { Grade, Song, SongId }

pub const late_withdrawal_cost = 5  // In reputation.
pub const winner_reputation = 10
pub const rival_rise = 5     // Added to a rival's mark each time that they're beaten.
pub const heavy_defeat = 30  // Losing by this much costs a class.

pub table Class | title: Str | top_grade: Grade | rival: Str          | first_mark: Int | points: Int {
  bronze        | "Bronze"   | 3                | "Millbrook Juniors" | 210             | 1
  silver        | "Silver"   | 4                | "Harbor Voices"     | 225             | 2
  gold          | "Gold"     | 5                | "Abbey Choristers"  | 240             | 3
}

// What's announced in the autumn, and stands for the year.
pub data Contest { class: Class, test_piece: SongId, mark_to_beat: Int }

pub data Verdict { year: Int, contest: Contest, marks: Marks }

pub fn Verdict.is_won(self) -> Bool { @marks.total() > @contest.mark_to_beat }

pub fn Verdict.next_class(self) -> Class {
  if @is_won() {
    if @contest.class is :bronze { :silver } else { :gold }
  } else if @marks.total() + heavy_defeat <= @contest.mark_to_beat {
    if @contest.class is :gold { :silver } else { :bronze }
  } else {
    @contest.class
  }
}

pub type Cup {
  pub readonly contests: List<Contest>,  // One for each year so far, entered or not.
  pub readonly is_entered: Bool = false,
  pub readonly verdicts: List<Verdict> = [],  // One for each year that was judged.
}
  claim @contests.size >= 1
  // No song is the test piece twice.
  claim every a in 0..@contests.size {
    every b in 0..a { @contests[a].test_piece != @contests[b].test_piece }
  }

pub fn Cup.new(library: [Song]) -> Cup {
  test_piece = choose_test_piece(library, :bronze, [])
  Cup { contests: [Contest { class: :bronze, test_piece, mark_to_beat: Class.bronze.first_mark }] }
}

// This year's.
pub fn Cup.contest(self) -> Contest { @contests[@contests.size - 1] }

// What the cups that have been won add to the final score.
pub fn Cup.points(self) -> Int {
  @verdicts.sum(verdict => if verdict.is_won() { verdict.contest.class.points } else { 0 })
}

pub fn Cup.enter(edit self) { @is_entered = true }
pub fn Cup.withdraw(edit self) { @is_entered = false }

// The contest stays as it was announced until the next year begins.
pub fn Cup.judge(edit self, concert: Concert) -> Verdict {
  marks = adjudicate(concert.performances, @contest().test_piece)
    else panic("an entered choir sings the test piece and another song")
  verdict = Verdict { year: year(concert.term), contest: @contest(), marks }
  @verdicts.push(verdict)
  verdict
}

fn choose_test_piece(library: [Song], class: Class, earlier: [Contest]) -> SongId {
  allowed = library.filter(song => {
    song.grade <= class.top_grade and not earlier.any(contest => contest.test_piece == song.id)
  })

  hardest = allowed.max_by(song => (song.grade, Int(song.id)))
    else panic("the first year brings eleven songs that any class allows, for ten contests")
  hardest.id
}

// The library already has the autumn's new song.
pub fn Cup.begin_year(edit self, library: [Song]) {
  class = @verdicts.last().map(verdict => verdict.next_class()) else Class.bronze
  wins = @verdicts.count(verdict => verdict.contest.class == class and verdict.is_won())
  test_piece = choose_test_piece(library, class, @contests)
  @contests.push(Contest { class, test_piece, mark_to_beat: class.first_mark + rival_rise * wins })
  @is_entered = false
}
