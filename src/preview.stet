// The director's guess at how a song would go tonight, if nobody had nerves.
import unicode
import ./concerts { Performance, SungPassage, appeal, perform }
import ./game { Game, nerves }
import ./review { score_line }
import ./singing { margin }
import ./songs { Song, SongId }

const legend = "ok? = nerves could tip them   <Ada = copies Ada   ALTO = pulled onto that line"

pub fn forecast(game: Game, song: Song) -> Performance {
  perform(game.choir.members, game.practice, song, appeal(song, game.term, game.past), () => 0)
}

fn cell(game: Game, song: Song, heard: SungPassage, at: Size) -> Text {
  member = game.choir.members[at]
  match heard.sung[at].outcome {
    :holds => if margin(member, game.practice, song, heard.passage) < nerves { "ok?" } else { "ok" }
    :lost => "LOST"
    :follows(position) => {
      leader = game.choir.members[position]
      part = leader.part(song.id)
      warning = if part == member.part(song.id) { "" } else { part.name.upper_ascii() }
      "{warning}<{leader.singer.name}"
    }
  }
}

// Singers who are safe in every passage are left out.
fn song_preview(game: Game, song: Song) -> Text {
  performance = forecast(game, song)
  var rows: List<List<Text>> = [
    [""] + performance.passages.map(heard => "{heard.passage.name} {heard.mark}"),
  ]
  for at, member in game.choir.members {
    cells = performance.passages.map(heard => cell(game, song, heard, at))
    label =
      "  {member.place.text()} {member.part(song.id).letter.upper_ascii()} {member.singer.name}"
    if cells.any(each => each != "ok") { rows.push([label] + cells) }
  }

  rows[1..].sort_by(row => row[0][..])
  "{score_line(performance)}\n{unicode.format_table(rows, [])}"
}

pub fn preview(game: Game, songs: [SongId]) -> Text {
  songs.map(id => song_preview(game, game.song(id)) + "\n").join("") + legend
}
