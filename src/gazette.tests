// Checks every sentence of the Gazette against the singing, by a plain reporter who shares no
// helper with the real one.
import random { Rng }
import ./calendar { occasion, term_name }
import ./choir { Member }
import ./concerts { Concert, SungPassage, no_nerves, perform }
import ./game { Game }
import ./music { Part }
import ./review { describe_passage, review }
import ./risers { all_places }
import ./session { respond }
import ./songs { Line, Song, SongId }

// Each list's phrases mean the same, and the plain reporter uses only the first. The first five
// lists go by the mark alone, so their phrases may only pass judgment. One that says who sang, or
// how full a line was, has to come from `passage_report`, which looks at the singing.
const synonyms: List<List<Text>> = [
  ["Glorious.", "The hall held its breath.", "It rang like a bell.", "Spine-tingling."],
  ["Warm and sure.", "Handsomely sung.", "A pleasure to hear.", "Heads nodded along."],
  ["Frayed at the edges.", "It held, just.", "Brave, if blurred.", "A little muddy."],
  ["A tangle.", "Parents studied their shoes.", "Heavy going.", "The seams showed."],
  ["It fell apart.", "An ordeal for everyone.", "A shipwreck.", "Best forgotten."],
  [" cleared ", " came through ", " made light of "],
  [" foundered on ", " came to grief on ", " were undone by "],
  [" carried ", " steadied ", " led "],
  [" followed ", " drifted after ", " went with ", " slid after "],
  ["fell silent.", "lost the thread.", "could only mouth the words."],
]

// Unwraps the paragraphs, drops the blank lines, and puts everything in the plain reporter's words.
fn plainly(gazette: Str) -> List<Text> {
  var text = gazette.replace("\n    ", " ")
  for phrases in synonyms {
    for phrase in phrases[1..] { text = text.replace(phrase, phrases[0]) }
  }

  text.lines().filter(line => not line.is_blank()).map(line => copy line.trim())
}

fn in_english(items: [Text]) -> Text {
  var text = ""
  for at, item in items {
    if at > 0 {
      text.add(if at == items.size - 1 { " and " } else { ", " })
    }

    text.add(item)
  }

  text
}

// What one singer did in one passage.
data Deed {
  name: Text,
  strength: Int,
  row: Int,
  own_part: Part,
  part: Part?,
  leader: Text?,
  as_written: List<Int> = [],  // The notes that they sang at the written pitch.
  moved: Int = 0,
  skipped: Int = 0,
}

// A note in another octave counts for half.
fn Deed.percent_sung(self) -> Int { 100 * (2 * @as_written.size + @moved) / 16 }

fn Deed.is_heard(self) -> Bool { @as_written.size + @moved > 0 }

fn deeds(members: [Member], song: SongId, heard: SungPassage) -> List<Deed> {
  List.filled_by(members.size, at => {
    (singer, sung) = (members[at].singer, heard.sung[at])
    var deed = Deed {
      name: singer.name,
      strength: singer.strength(),
      row: members[at].place.row,
      own_part: members[at].part(song),
      part: sung.part,
      leader: if sung.outcome is :follows(leader) { members[leader].singer.name } else { none },
    }

    if sung.part is some(part) {
      for beat, written in heard.passage.line(part).notes {
        match sung.notes[beat] {
          none => deed.skipped += 1
          some(pitch) => if pitch == written {
            deed.as_written.push(pitch)
          } else {
            deed.moved += 1
          }
        }
      }
    }

    deed
  })
}

fn who(choir: [Deed], did: fn(Deed) -> Bool) -> Text? {
  names = choir.filter(did).map(deed => copy deed.name)
  if names.is_empty() { none } else { in_english(names) }
}

fn hazard_report(section: [Deed], part: Part, line: Line) -> Text? {
  hazard = try line.hazard
  if section.is_empty() { return none }
  through = section.count(
    deed => deed.part == part
      and deed.skipped <= 4
      and (hazard != :high or line.notes.all(note => deed.as_written.any(sung => sung >= note)))
      and (hazard != :low or line.notes.all(note => deed.as_written.any(sung => sung <= note)))
  )
  if through == 0 {
    return "The {part.section} foundered on their {hazard.description}."
  }

  if through == section.size {
    return "The {part.section} cleared their {hazard.description}."
  }

  "{through} of the {section.size} {part.section} got through their {hazard.description}."
}

fn volume(choir: [Deed], part: Part) -> Int {
  choir
    .filter(deed => deed.part == part)
    .sum(deed => (25 + deed.strength) * deed.percent_sung() / 100)
}

// How right the choir was, by the row, times how full the lines were, with the thinnest twice.
fn plain_mark(choir: [Deed]) -> Int {
  earned = choir.sum(deed => {
    worth = if deed.leader is none { 100 } else if deed.part == deed.own_part { 80 } else { -30 }
    (4 - deed.row) * (worth * deed.percent_sung() / 100)
  })

  lines = Part.all.map(part => min(volume(choir, part), 100)).sorted()
  max(earned, 0) * (lines[0] + lines.sum()) / (500 * choir.sum(deed => 4 - deed.row))
}

// A line is missing if nobody sounds any of it, and thin if its voices add up to less than 60.
fn balance_report(choir: [Deed]) -> List<Text> {
  var missing = List<Text>(), thin = List<Text>(), report = List<Text>()
  for part in Part.all {
    if not choir.any(deed => deed.part == part and deed.skipped < 8) {
      missing.push(part.name)
    } else if volume(choir, part) < 60 {
      thin.push(part.name)
    }
  }

  for (parts, state) in [(missing, "missing"), (thin, "thin")] {
    if parts.size == 1 { report.push("The {parts[0]} line was {state}.") }
    if parts.size > 1 { report.push("The {in_english(parts)} lines were {state}.") }
  }

  report
}

fn passage_report(choir: [Deed], heard: SungPassage) -> List<Text> {
  if choir.all(deed => deed.part is none) { return ["Not one singer found the note."] }
  var report = Part.all.filter_map(part => {
    hazard_report(choir.filter(deed => deed.own_part == part), part, heard.passage.line(part))
  })

  if choir.all(deed => deed.part == deed.own_part and deed.leader is none) {
    report.push("Everyone held their own line.")
  }

  singing = choir.filter(deed => deed.is_heard())
  carrying = choir.filter_map(leader => {
    helped =
      try who(singing, deed => deed.leader == leader.name and deed.own_part == leader.own_part)
    "{leader.name} carried {helped}"
  })

  if not carrying.is_empty() { report.push(carrying.join("; ") + ".") }
  for leader in choir {
    if who(singing, deed => deed.leader == leader.name and deed.own_part != leader.own_part)
        is some(names) {
      report.push("{names} followed {leader.name} onto the {leader.own_part.name} line.")
    }
  }

  for leader in choir {
    if who(choir, deed => deed.leader == leader.name and not deed.is_heard()) is some(names) {
      report.push(
        "{names} tried to follow {leader.name} on the {leader.own_part.name} line, but could not reach a single note."
      )
    }
  }

  if who(choir, deed => deed.part is none) is some(names) {
    report.push("With nobody to follow, {names} fell silent.")
  }

  if who(singing, deed => deed.skipped > 0) is some(names) {
    report.push("{names} left gaps where the notes were out of reach.")
  }

  if who(choir, deed => deed.skipped == 0 and deed.moved > 0) is some(names) {
    report.push("{names} had to jump an octave to stay in range.")
  }

  report + balance_report(choir)
}

const star_ratings: List<Text> = [
  "* The refreshments were excellent.",
  "** Polite applause, mostly from relatives.",
  "*** An enjoyable evening, warmly received.",
  "**** A fine concert, and a long ovation.",
  "***** A night that the town will talk about for years.",
]

fn plain_gazette(concert: Concert) -> List<Text> {
  var lines: List<Text> = [
    "THE GAZETTE on {occasion(concert.term).title} ({term_name(concert.term)})",
  ]
  var total = 0
  for performance in concert.performances {
    singing = performance.passages.sum(heard => heard.mark) / 4
    score = singing * performance.appeal / 100
    total += score
    lines.push(
      "{performance.song.title}: singing {singing}, appeal {performance.appeal}, score {score}"
    )
    for at, name in ["Opening", "Verse", "Bridge", "Finale"] {
      heard = performance.passages[at]
      impression = synonyms[[90, 75, 55, 30].count(least => heard.mark < least)][0]
      report = passage_report(deeds(concert.members, performance.song.id, heard), heard)
      lines.push("{name} ({heard.mark}): {impression} {report.join(" ")}")
    }
  }

  overall = if concert.performances.size == 3 { total / 3 } else { total / 2 * 88 / 100 }
  lines + ["{star_ratings[[35, 50, 64, 78].count(least => overall >= least)]} Score: {overall}."]
}

fn expect_true_account(gazette: Str, concert: Concert) {
  (printed, expected) = (plainly(gazette), plain_gazette(concert))
  expect printed.size == expected.size
  for at, line in expected { expect printed[at] == line }
}

// Picks a program, moves a few singers to other parts and places, and rehearses.
fn meddle(edit game: Game, edit rng: Rng) {
  program = rng.sample(game.library.map(song => song.id), rng.between(2, 3))
  size = game.choir.members.size
  game.obey(:program(program))
  for at in 0..size {
    game.obey(:assign([at], game.choir.members[at].singer.natural_part(), none))
  }

  for _ in 0..rng.below(6) {
    game.obey(:assign([rng.below(size)], Part.all[rng.below(4)], program[rng.below(2)]))
    game.obey(:stand([rng.below(size)], all_places[rng.below(21)]))
  }

  for hour in 0..6 {
    game.obey(:rehearse(program[hour % 2], none)) catch :nothing_to_learn {}
  }
}

test "every review in a whole game says what was sung, and nothing else" (seed: u64) {
  set_time_limit(120s)
  var game = Game.new(seed), rng = random.new(seed)
  while not game.is_over() {
    meddle(edit game, edit rng)
    var backstage = copy game
    concert = backstage.hold_concert().concert
    reply = respond(edit game, "concert") else panic("a concert gets a reply")
    (gazette, _) =
      reply.text.cut_text(if game.is_over() { "TEN YEARS ON" } else { "OVER THE HOLIDAYS" })
    expect_true_account(gazette, concert)
    expect game == backstage
    for performance in concert.performances {
      for heard in performance.passages {
        expect heard.mark == plain_mark(deeds(concert.members, performance.song.id, heard))
      }
    }
  }
}

// Ordinary games seldom have these, so the nerves are made large enough to decide everything.
test "a review is true when all, none or just one of the singers hold their line" (seed: u64) {
  var game = Game.new(seed), rng = random.new(seed)
  meddle(edit game, edit rng)
  members = game.choir.members
  for odd_one in 0..members.size {
    var nerves = no_nerves(members.size)
    for at, drawn in [500, -500, 500, -500] { nerves[at] = members.map(_ => drawn) }
    nerves[2][odd_one] = -500
    nerves[3][odd_one] = 500
    performances =
      game.program.map(id => perform(members, game.practice, game.song(id), 70, nerves))
    concert = Concert { term: odd_one, members, performances }
    expect_true_account(review(concert), concert)
  }
}

// Moves each line up or down by as much as an octave.
fn transposed(take song: Song, edit rng: Rng) -> Song {
  for edit passage in song.passages {
    for edit line in passage.lines {
      shift = rng.between(-12, 12)
      for edit note in line.notes { note += shift }
    }
  }

  song
}

// Whatever else the Gazette comes to say, a child who made no sound is named only to say so. In
// real songs a follower can nearly always reach some note, so these are transposed.
test "a child is named as silent just when they sounded no note" (seed: u64) {
  var game = Game.new(seed), rng = random.new(seed)
  meddle(edit game, edit rng)
  members = game.choir.members
  for turn, written in game.library {
    song = transposed(written, edit rng)
    var nerves = no_nerves(members.size)
    for edit passage in nerves { passage = members.map(_ => [500, -500][rng.below(2)]) }
    performance = perform(members, game.practice, song, 70, nerves)
    for heard in performance.passages {
      if heard.sung.all(each => each.part is none) { continue }  // Then nobody is named.
      text = plainly(describe_passage(members, song.id, heard, turn)).join(" ")
      for at, member in members {
        name = member.singer.name
        about =
          text.split('.').filter(each => each.replace(",", "").replace(";", "").words().has(name))
        if heard.sung[at].notes.all(note => note is none) {
          expect about.size == 1 and is_said_to_be_silent(name, about[0])
        } else {
          expect not about.any(sentence => is_said_to_be_silent(name, sentence))
        }
      }
    }

    concert = Concert { term: turn, members, performances: [performance, performance] }
    expect_true_account(review(concert), concert)
  }
}

fn is_said_to_be_silent(name: Str, sentence: Str) -> Bool {
  sentence.ends_with(" fell silent")
    or (sentence.ends_with(" could not reach a single note")
      and not sentence.contains("follow {name} "))
}

test "the Gazette's praise fits every mark and every score" {
  var game = Game.new(1)
  game.obey(:program([SongId(1), SongId(2), SongId(3)]))
  var concert = game.hold_concert().concert
  for mark in 0..=100 {
    for edit performance in concert.performances {
      performance.appeal = 100
      for edit heard in performance.passages { heard.mark = mark }
    }

    expect_true_account(review(concert), concert)
  }
}
