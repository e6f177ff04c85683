// Reads the player's lines.
import printf
import ./game { Game }
import ./songs { SongId }

// A singer is a position in the choir's members.
pub type Command = help | status | roster | singer(Size) | rows | songs | song(SongId) | quit

table Verb | usage: Str    | purpose: Str {
  status   | "status"      | "the term, the occasion and the hours left"
  roster   | "roster"      | "every singer's voice, strength and part"
  singer   | "singer NAME" | "one singer, and what they've rehearsed"
  rows     | "rows"        | "who stands where"
  songs    | "songs"       | "the library"
  song     | "song N"      | "one song's parts, ranges and hard passages"
  help     | "help"        | "this list"
  quit     | "quit"        | "leave the game"
}

pub fn help() -> Text {
  Verb.all.map(verb => "  {verb.usage.pad_end(28)}{verb.purpose}").join("\n")
}

pub data Misread { message: Text }

// Repeats a word of the player's, without anything that a terminal would act on.
fn quoted(word: Str) -> Text { "\"{printf.replace_control_chars(word)}\"" }

fn read_singer(game: Game, word: Str) -> Size {
  game.choir.find(word)
    else fail Misread { message: "Nobody in the choir is called {quoted(word)}." }
}

fn read_song(game: Game, word: Str) -> SongId {
  if word.to_int() is some(number) and 1 <= number <= game.library.size { return SongId(number) }
  fail Misread { message: "There's no song {quoted(word)}. They go from 1 to {game.library.size}." }
}

// Returns none for a blank line. Capitals don't matter, and a comma counts as a space.
pub fn parse(game: Game, line: Str) -> Command? {
  plain = line.lower_ascii().replace(",", " ")
  words = plain.words().list()
  first = try words.first()
  verb = Verb.from_name(first)
    else fail Misread { message: "I don't know {quoted(first)}. Type help for the commands." }
  match (verb, words[1..]) {
    (:help, []) => :help
    (:status, []) => :status
    (:roster, []) => :roster
    (:singer, [name]) => :singer(read_singer(game, name))
    (:rows, []) => :rows
    (:songs, []) => :songs
    (:song, [number]) => :song(read_song(game, number))
    (:quit, []) => :quit
    else => fail Misread { message: "Write it as: {verb.usage}" }
  }
}
