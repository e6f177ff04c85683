// The director's guess at how a song would go tonight, if nobody had nerves.
import unicode
import ./adjudicator { Marks, adjudicate }
import ./concerts { Performance, SungPassage, appeal, keeps_the_rules, no_nerves, perform }
import ./game { Game, max_nerves }
import ./marking { presence }
import ./music { Part }
import ./review { score_line }
import ./singing { margin }
import ./songs { Song, SongId }

const legend = "ok? = nerves could tip them   <Ada = copies Ada   ALTO = pulled onto that line\n"
  + "~ = some of the notes are out of their range"

pub fn forecast(game: Game, song: Song) -> Performance {
  // It's the concert that there would be, but for nerves.
  claim result.song == song and result.appeal == appeal(song, game.term, game.past)
  claim keeps_the_rules(
    game.choir.members,
    game.practice,
    no_nerves(game.choir.members.size),
    result,
  )

  calm = no_nerves(game.choir.members.size)
  perform(game.choir.members, game.practice, song, appeal(song, game.term, game.past), calm)
}

fn outcome_label(game: Game, song: Song, heard: SungPassage, at: Size) -> Text {
  member = game.choir.members[at]
  match heard.sung[at].outcome {
    :holds => if margin(member, game.practice, song, heard.passage) < max_nerves {
      "ok?"
    } else {
      "ok"
    }
    :lost => "LOST"
    :follows(position) => {
      leader = game.choir.members[position]
      part = leader.part(song.id)
      warning = if part == member.part(song.id) { "" } else { part.name.upper_ascii() }
      "{warning}<{leader.singer.name}"
    }
  }
}

fn cell(game: Game, song: Song, heard: SungPassage, at: Size) -> Text {
  is_strained = heard.sung[at].part is some(part)
    and not heard.passage.line(part).notes
      .all(note => game.choir.members[at].singer.range().has(note))
  outcome_label(game, song, heard, at) + if is_strained { "~" } else { "" }
}

fn line_cell(game: Game, heard: SungPassage, part: Part) -> Text {
  match presence(game.choir.members, heard.sung, heard.passage, part) {
    :missing => "MISSING"
    :thin => "thin"
    :clear => "ok"
  }
}

// Singers and lines that are safe in every passage are left out.
fn song_preview(game: Game, song: Song) -> Text {
  performance = forecast(game, song)
  var rows: List<List<Text>> = [
    [""] + performance.passages.map(heard => "{heard.passage.name} {heard.mark}"),
  ]
  for at, member in game.choir.members {
    cells = performance.passages.map(heard => cell(game, song, heard, at))
    label =
      "  {member.place.text()} {member.part(song.id).letter.upper_ascii()} {member.singer.name}"
    if cells.any(each => each != "ok") { rows.push([label] + cells) }
  }

  rows[1..].sort_by(row => row[0][..])
  for part in Part.all {
    cells = performance.passages.map(heard => line_cell(game, heard, part))
    if cells.any(each => each != "ok") { rows.push(["  {part.name} line"] + cells) }
  }

  "{score_line(performance)}\n{unicode.format_table(rows, [])}"
}

// Each song is heard once, however often the player names it.
fn forecast_marks(game: Game, songs: [SongId]) -> Marks? {
  named = game.library.filter(song => songs.has(song.id))
  adjudicate(named.map(song => forecast(game, song)), game.cup.contest().test_piece)
}

pub fn preview(game: Game, songs: [SongId]) -> Text {
  text = songs.map(id => song_preview(game, game.song(id)) + "\n").join("") + legend
  if forecast_marks(game, songs) is some(marks) { "{text}\n{marks.text()}" } else { text }
}
