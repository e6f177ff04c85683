// Plays whole games by typed lines, and compares them with a director's diary that's kept by name.
// The proofs begin at an Order and end at a Game, so this covers the way there and back.
import random { Rng }
import ./game { Game }
import ./music { Part }
import ./player { say }
import ./songs { SongId }

data Child {
  place: Text,
  mark: Text? = none,
  section: Part,
  exceptions: Map<Int, Part> = Map(),  // By song.
  known: Map<(Int, Part), Int> = Map(),
}

data Diary { children: Map<Text, Child> = Map(), program: List<Int> = [], hours: Int = 6 }

fn Child.part(self, song: Int) -> Part { @exceptions.get(song) else @section }

fn Diary.put(edit self, name: Text, place: Text) {
  vacated = @children[name].place
  for _, edit child in @children {
    if child.place == place { child.place = vacated }
  }

  @children[name].place = place
}

// Everyone with a mark goes to it. A newcomer who's on one takes the place that its owner left, and
// so on until they're on nobody's.
fn Diary.restore(edit self) {
  before = @children.values()
  for _, edit child in @children {
    if child.mark is some(mark) {
      child.place = mark
    } else {
      while before.first_where(other => other.mark == child.place) is some(owner) {
        child.place = owner.place
      }
    }
  }
}

fn Diary.rehearse(edit self, song: Int, section: Part?) {
  if @hours == 0 { return }
  before = @children
  for _, edit child in @children {
    if section is none or section == child.part(song) {
      edit known = child.known.get_or_insert((song, child.part(song)), 0)
      known = min(known + if section is none { 15 } else { 40 }, 100)
    }
  }

  if @children != before { @hours -= 1 }
}

// Makes up an order, which may be one that's refused, writes it in the diary, and returns its line.
fn Diary.any_order(edit self, game: Game, edit rng: Rng) -> Text {
  [one, other] = rng.sample(@children.keys(), 2) else panic("a choir has more than two singers")
  part = Part.all[rng.below(4)]
  word = [part.name, part.section, part.letter][rng.below(3)]

  // With only a few songs in use, orders often meet in the same one.
  songs = [1, 2, game.library.size - 1, game.library.size]
  song = songs[rng.below(4)]
  match rng.below(9) {
    0 => {
      program = List.filled_by(rng.between(1, 4), _ => songs[rng.below(4)])
      if 2 <= program.size <= 3 and Set.of(program).size == program.size { @program = program }
      "program {program.map(number => "{number}").join(" ")}"
    }
    1 => {
      for name in [one, other] {
        @children[name].section = part
        @children[name].exceptions.clear()
      }

      "assign {one} {other} {word}"
    }
    2 => {
      for name in [one, other] { @children[name].exceptions[song] = part }
      "assign {one}, {other} {word} in {song}"
    }
    3 => {
      (row, column) = (["A", "B", "C"][rng.below(3)], rng.between(1, 7))
      if column < 7 {
        @put(one, "{row}{column}")
        @put(other, "{row}{column + 1}")
      }

      "stand {one} {other} {row}{column}"
    }
    4 => {
      @put(one, @children[other].place)
      "swap {one} {other}"
    }
    5 => {
      @rehearse(song, none)
      "rehearse {song}"
    }
    6 => {
      @rehearse(song, part)
      "rehearse {song} {word}"
    }
    // Chalking is rare, so that the marks often outlast some of the singers.
    7 => if rng.below(6) == 0 {
      for _, edit child in @children { child.mark = child.place }
      "chalk"
    } else {
      @restore()
      "restore"
    }
    else => {
      singer = game.choir.members[game.choir.find(one) else panic("they're in the choir")].singer
      if @hours > 0 and singer.ear + singer.confidence < 200 { @hours -= 1 }
      "coach {one}"
    }
  }
}

// The diary learns who has left and joined only from the news, and asks where a newcomer stands.
fn Diary.read_news(edit self, edit game: Game, reply: Str) {
  (_, some(news)) = reply.cut_text("OVER THE HOLIDAYS") else panic("the holidays follow a concert")
  @program = []
  @hours = 6
  for item in news.replace("\n  ", " ").replace(",", "").lines() {
    match item.words().list()[..] {
      ["-", name, "graduates", ..] | ["-", name, "has", "lost", "heart", ..] => {
        expect @children.swap_remove(name) is not none
      }
      ["-", name, age, "joins", "the", section, ..] => {
        expect not @children.has(name) and age.to_int() is some(years) and 9 <= years <= 13
        (_, some(rest)) = sheet(edit game, name).cut_text("Stands at ") else panic("it has a place")
        part =
          Part.all.first_where(each => "{each.section}:" == section) else panic("it's a section")
        @children[name] = Child { place: rest[..2], section: part }
      }
      else => {}
    }
  }
}

fn sheet(edit game: Game, name: Str) -> Text { say(edit game, "singer {name}").replace("\n", " ") }

fn Diary.expect_agrees(self, game: Game) {
  expect game.hours_left == @hours and game.program.map(id => Int(id)) == @program
  expect game.choir.names().sorted() == @children.keys().sorted()
  for member in game.choir.members {
    child = @children[member.singer.name]
    expect member.place.text() == child.place and member.section == child.section
    for song in 1..=game.library.size {
      expect member.part(SongId(song)) == child.part(song)
      for part in Part.all {
        expect game.practice.of(member.id, SongId(song), part)
          == (child.known.get((song, part)) else 0)
      }
    }
  }
}

// A singer's sheet ends with all that they've rehearsed, by song and by part.
fn Diary.expect_true_sheets(self, edit game: Game) {
  for name, child in @children {
    lines = game.library.filter_map(song => {
      known =
        Part.all.filter_map(part => "{part.name} {try child.known.get((Int(song.id), part))}%")
      if known.is_empty() { none } else { "{song.title} ({Int(song.id)}): {known.join(", ")}" }
    })

    text = sheet(edit game, name)
    expect text.contains("Stands at {child.place}, and sings {child.section.name}")
    expect text.split_text("   Knows ").map(line => copy line)[1..] == lines
  }
}

test "parts, places, practice, hours and the program agree with a diary for ten years" (seed: u64) {
  set_time_limit(120s)
  var game = Game.new(seed), diary = Diary {}, rng = random.new(seed)
  for member in game.choir.members {
    diary.children[member.singer.name] = Child {
      place: member.place.text(),
      section: member.section,
    }
  }

  for term in 1..=30 {
    while diary.program.is_empty() or rng.below(8) > 0 {
      _ = say(edit game, diary.any_order(game, edit rng))
      diary.expect_agrees(game)
    }

    diary.expect_true_sheets(edit game)
    titles = diary.program.map(number => copy game.library[number - 1].title)
    reply = say(edit game, "concert")
    expect reply.lines()
        .filter(line => line.contains(": singing "))
        .map(line => copy line.cut(':').0)
      == titles
    expect game.is_over() == (term == 30)
    if term < 30 {
      diary.read_news(edit game, reply)
      diary.expect_agrees(game)
    }
  }
}
