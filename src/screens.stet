// What the player can look at between orders. No screen ends with a line feed.
import unicode
import ./calendar { is_cup_term, occasion, term_count, term_name }
import ./choir { Member }
import ./concerts { appeal, last_sung }
import ./cup { Verdict }
import ./game { Game }
import ./growth { final_year }
import ./music { Part, pitch_name }
import ./prose { capitalized, listed, paragraph }
import ./risers { Place, places_per_row, row_count, row_letters }
import ./singers { Singer }
import ./songs { Song }

fn columns(rows: [List<Text>], alignments: [unicode.Align] = []) -> Text {
  unicode.format_table(rows, alignments).trim_end()
}

pub fn program_line(game: Game) -> Text {
  if game.program.is_empty() { return "Program: not chosen yet." }
  paragraph("Program: {listed(game.program.map(id => "{game.song(id).title} ({Int(id)})"))}.")
}

pub fn cup_line(game: Game) -> Text {
  contest = game.cup.contest()
  entry = if game.cup.is_entered {
    "Entered"
  } else if is_cup_term(game.term) {
    "Entries closed"
  } else {
    "Not entered"
  }

  "Cup: {contest.class.title}, test piece {Int(contest.test_piece)}, {contest.mark_to_beat} to beat. {entry}."
}

fn result_line(verdict: Verdict) -> Text {
  outcome = if verdict.is_won() { "won" } else { "lost" }
  "Year {verdict.year}: {verdict.contest.class.title}, {verdict.marks.total()} to {verdict.contest.mark_to_beat}, {outcome}."
}

pub fn cup_sheet(game: Game) -> Text {
  contest = game.cup.contest()
  song = game.song(contest.test_piece)
  lines: List<Text> = [
    cup_line(game),
    "Test piece: {song.title}, grade {song.grade}.",
    "Rival: {contest.class.rival}.",
  ]
  (lines + game.cup.verdicts.map(verdict => result_line(verdict))).join("\n")
}

pub fn status(game: Game) -> Text {
  event = occasion(game.term)
  var text = "== {term_name(game.term)} (concert {game.term + 1} of {term_count}) ==\n"
  text.add("The choir sings at {event.title}, which calls for {event.mood.name} songs.\n")
  if game.term + 1 < term_count {
    next = occasion(game.term + 1)
    text.add("Next term: {next.title} ({next.mood.name}).\n")
  }

  text.add("Singers: {game.choir.members.size}. Reputation: {game.reputation}. ")
  text.add("Rehearsal hours left: {game.hours_left}.\n")
  text + "{program_line(game)}\n{cup_line(game)}"
}

fn voice_label(singer: Singer) -> Text {
  match singer.stage() {
    :child => "treble"
    :settled => singer.voice.adult.name
    :wobbling | :slipping | :cracking | :dropping => singer.stage().name.upper_ascii()
  }
}

fn starred_name(singer: Singer) -> Text {
  singer.name + if singer.is_star() { "*" } else { "" }
}

fn parts_label(member: Member) -> Text {
  exceptions = member.song_parts.map((song, part) => ", {part.name} in {Int(song)}")
  member.section.name + exceptions.join("")
}

pub fn roster(game: Game) -> Text {
  var rows: List<List<Text>> = [
    ["Name", "Age", "Leaves", "Voice", "Range", "Ear", "Conf", "Strength", "Place", "Sings"],
  ]
  for member in game.choir.members.sorted_by(each => (Int(each.section), -each.singer.strength())) {
    singer = member.singer
    rows.push([
      starred_name(singer),
      "{singer.age()}",
      "year {final_year(singer, game.term)}",
      voice_label(singer),
      singer.range().text(),
      "{singer.ear}",
      "{singer.confidence}",
      "{singer.strength()}",
      member.place.text(),
      parts_label(member),
    ])
  }

  columns(rows, [:left, :right, :left, :left, :left, :right, :right, :right])
}

// The rows as the director sees them, with the back row at the top.
pub fn rows(game: Game) -> Text {
  var lines: List<List<Text>> = [[""] + List.filled_by(places_per_row, column => "{column + 1}")]
  for row in reverse 0..row_count {
    var names: List<Text> = [row_letters[row]], details: List<Text> = [""]
    for column in 0..places_per_row {
      if game.choir.standing_at(Place { row, column }) is some(at) {
        member = game.choir.members[at]
        names.push(starred_name(member.singer).pad_end(8))
        details.push("{member.section.letter.upper_ascii()} {member.singer.strength()}")
      } else {
        names.push(".".pad_end(8))
        details.push("")
      }
    }

    lines.append([names, details])
  }

  trimmed = columns(lines).lines().map(line => copy line.trim_end())
  trimmed.join("\n") + "\n   (row A is the front; under each name are the section and the strength)"
}

// How much of their parts these members know, on average.
fn known_label(game: Game, song: Song, members: [Member]) -> Text {
  if members.is_empty() { return "-" }
  "{members.sum(member => game.practice.known_by(member, song.id)) / members.size}%"
}

fn singers_of(game: Game, song: Song, part: Part) -> List<Member> {
  game.choir.members.filter(member => member.part(song.id) == part)
}

pub fn progress(game: Game, song: Song) -> Text {
  sections =
    Part.all.map(part => "{part.section} {known_label(game, song, singers_of(game, song, part))}")
  "Known: {sections.join(", ")}."
}

pub fn library(game: Game) -> Text {
  var lines: List<List<Text>> = [["No", "Title", "Mood", "Grade", "Appeal", "Known", "Last sung"]]
  for song in game.library {
    lines.push([
      "{Int(song.id)}",
      song.title,
      song.mood.name,
      "{song.grade}",
      "{appeal(song, game.term, game.past)}",
      known_label(game, song, game.choir.members),
      last_sung(song.id, game.past).map(term => term_name(term)) else "",
    ])
  }

  columns(lines, [:right, :left, :left, :right, :right, :right])
}

fn part_sheet(game: Game, song: Song, part: Part) -> Text {
  members = singers_of(game, song, part)
  range = song.range(part)
  var text =
    "{capitalized(part.name)}, {range.text()}: {members.size.with_noun("singer", "singers")}"
  if not members.is_empty() { text.add(", {known_label(game, song, members)} known") }
  for passage in song.passages {
    line = passage.line(part)
    notes = line.notes.map(note => pitch_name(note).pad_end(4)).join("")
    hazard = line.hazard?.description else ""
    text.add(
      "\n  {passage.name.pad_end(9)}{notes} difficulty {song.difficulty(line)}  {hazard}".trim_end()
    )
  }

  strained = members
    .filter(
      member => not member.singer.range().has(range.low)
        or not member.singer.range().has(range.high)
    )
    .map(member => "{member.singer.name} ({member.singer.range().text()})")
  if not strained.is_empty() {
    text.add("\n" + paragraph("Partly out of reach for {listed(strained)}.", 2))
  }

  text
}

pub fn song_sheet(game: Game, song: Song) -> Text {
  heading = "{Int(song.id)}. {song.title}: {song.mood.name}, grade {song.grade}, appeal {appeal(song, game.term, game.past)}"
  heading + "\n" + Part.all.map(part => part_sheet(game, song, part)).join("\n")
}

pub fn singer_sheet(game: Game, member: Member) -> Text {
  singer = member.singer
  var text = paragraph(
    "{singer.name} is {singer.age()}, and {singer.talent.description}. Voice: {voice_label(singer)}, "
      + "{singer.range().text()}. Ear {singer.ear}, confidence {singer.confidence}, "
      + "strength {singer.strength()}. Stands at {member.place.text()}, and sings {parts_label(member)}."
  )
  if singer.stage() is :child and singer.voice.breaks() {
    text.add("\nThis voice will break at thirteen or fourteen.")
  }

  for song in game.library {
    known = Part.all
      .filter(part => game.practice.of(member.id, song.id, part) > 0)
      .map(part => "{part.name} {game.practice.of(member.id, song.id, part)}%")
    if not known.is_empty() {
      text.add("\n  Knows {song.title} ({Int(song.id)}): {known.join(", ")}")
    }
  }

  text
}
