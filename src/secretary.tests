// Plays whole games by typed lines, and compares all that's said of the cup with the books of a
// plain secretary, who shares no helper with the real contest.
import random { Rng }
import ./concerts { Concert }
import ./game { Game }
import ./player { say }
import ./review { review }

const classes: List<Text> = ["Bronze", "Silver", "Gold"]
const rivals: List<Text> = ["Millbrook Juniors", "Harbor Voices", "Abbey Choristers"]

data Books {
  level: Int = 0,  // Bronze is 0.
  marks: List<Int> = [210, 225, 240],
  pieces: List<Int> = [],
  is_entered: Bool = false,
  reputation: Int = 30,
  points: Int = 0,
  results: List<Text> = [],
}

fn Books.piece(self) -> Int { @pieces[@pieces.size - 1] }

fn Books.open_year(edit self, game: Game) {
  @is_entered = false
  for grade in reverse 1..=3 + @level {
    for number in reverse 1..=game.library.size {
      if game.library[number - 1].grade == grade and not @pieces.has(number) {
        @pieces.push(number)
        return
      }
    }
  }

  panic("some song is left to set")
}

fn Books.line(self, is_summer: Bool) -> Text {
  entry = if @is_entered { "Entered" } else if is_summer { "Entries closed" } else { "Not entered" }
  "Cup: {classes[@level]}, test piece {@piece()}, {@marks[@level]} to beat. {entry}."
}

fn Books.expect_agrees(self, edit game: Game) {
  (line, song) = (@line(game.term % 3 == 2), copy game.library[@piece() - 1])
  status = say(edit game, "status")
  expect status.ends_with("\n{line}") and status.contains("Reputation: {@reputation}.")
  heading = "{line}\nTest piece: {song.title}, grade {song.grade}.\nRival: {rivals[@level]}."
  expect say(edit game, "cup") == ([heading] + @results).join("\n")
}

// Asks to be in or out of the cup, which may be refused.
fn Books.ask(edit self, edit game: Game, wants_in: Bool) {
  is_summer = game.term % 3 == 2
  reply = say(edit game, if wants_in { "enter" } else { "withdraw" })
  if wants_in == @is_entered {
    expect reply == if wants_in { "You're already entered." } else { "You aren't entered." }
  } else if wants_in and is_summer {
    expect reply == "Entries are closed."
  } else {
    @is_entered = wants_in
    if is_summer { @reputation = max(@reputation - 5, 0) }
    expect reply == @line(is_summer)
  }
}

// Returns what should follow the Gazette. Each song's singing is read from the Gazette itself.
fn Books.judge(edit self, gazette: Str, concert: Concert) -> Text {
  var test_piece = 0, held = 0, own_choice = 0
  for performance in concert.performances {
    (_, some(rest)) = gazette.cut_text("\n{performance.song.title}: singing ")
      else panic("the Gazette reviews every song")
    singing = rest.cut(',').0.to_int() else panic("singing is a number")
    if Int(performance.song.id) == @piece() {
      test_piece = singing
      for heard in performance.passages {
        for sung in heard.sung {
          if sung.outcome is :holds { held += 1 }
        }
      }
    } else {
      own_choice = max(own_choice, singing * (5 + performance.song.grade) / 10)
    }
  }

  independence = 25 * held / concert.members.size
  total = test_piece + independence + own_choice
  (year, class, rival, mark) = (@pieces.size, classes[@level], rivals[@level], @marks[@level])
  var text = "Adjudicator: test piece {test_piece}, independence {independence}, "
    + "own choice {own_choice}, total {total}.\n"
  if total > mark {
    text.add("{class} cup won against {rival} ({mark}).")
    @results.push("Year {year}: {class}, {total} to {mark}, won.")
    @points += @level + 1
    @marks[@level] += 5
    @reputation = min(@reputation + 10, 100)
    @level = min(@level + 1, 2)
  } else {
    text.add("{class} cup lost to {rival} ({mark}).")
    @results.push("Year {year}: {class}, {total} to {mark}, lost.")
    if mark - total >= 30 { @level = max(@level - 1, 0) }
  }

  text + if year == 10 { "\n\n" } else { " Next year: {classes[@level]}.\n\n" }
}

// Works at the test piece and one other song, but idles in some terms, so that cups are both won
// and lost.
fn Books.prepare(edit self, edit game: Game, edit rng: Rng) {
  for member in copy game.choir.members {
    _ = say(edit game, "assign {member.singer.name} {member.singer.natural_part().name}")
  }

  others = rng.sample([5, 6, 7, 8].filter(number => number != @piece()), rng.between(1, 2))
  var program = others + [@piece()]
  rng.shuffle(edit program)
  hours = if rng.below(5) == 0 { 0 } else { 6 }
  for _ in 0..hours {
    _ = say(edit game, "rehearse {if rng.below(2) == 0 { @piece() } else { others[0] }}")
  }

  @ask(edit game, rng.below(8) > 0)
  @expect_agrees(edit game)
  if @is_entered and game.term % 3 == 2 {
    _ = say(edit game, "program 1 2 3")
    expect say(edit game, "concert") == "Put the test piece in the program, or withdraw."
  }

  _ = say(edit game, "program {program.map(number => "{number}").join(" ")}")
}

fn audit(seed: u64) -> Books {
  var game = Game.new(seed), books = Books {}, rng = random.new(seed), scores = 0
  for term in 0..30 {
    if term % 3 == 0 { books.open_year(game) }
    books.expect_agrees(edit game)
    books.prepare(edit game, edit rng)
    var backstage = copy game
    concert = backstage.hold_concert().concert
    scores += concert.score()
    books.reputation = (3 * books.reputation + concert.score() + 2) / 4
    gazette = review(concert)
    verdict = if books.is_entered and term % 3 == 2 { books.judge(gazette, concert) } else { "" }
    next = if term == 29 { "TEN YEARS ON" } else { "OVER THE HOLIDAYS" }
    reply = say(edit game, "concert")
    expect reply.starts_with("{gazette}\n\n{verdict}{next}")
    if term == 29 {
      cups = if books.points > 0 {
        "Average {scores / 30}, plus {books.points} for cups.\n"
      } else {
        ""
      }

      expect reply.contains("\n\n{cups}Final score: {scores / 30 + books.points}. ")
    }
  }

  books
}

test "all that's said of the cup agrees with the secretary's books for ten years" (seed: u64) {
  set_time_limit(120s)
  _ = audit(seed)
}

test "those games win and lose in every class, and in the last year" {
  set_time_limit(120s)
  results = List.filled_by(12, seed => audit(u64(seed)).results).flat_map(each => copy each)
  for heading in ["Bronze", "Silver", "Gold", "Year 10"] {
    for outcome in ["won.", "lost."] {
      expect results.any(line => line.contains(heading) and line.ends_with(outcome))
    }
  }
}
