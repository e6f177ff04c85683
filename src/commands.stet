// Reads the player's lines.
import printf
import ./game { Game, Order }
import ./music { Part }
import ./risers { Place, parse_place }
import ./songs { SongId }

// A singer is a position in the choir's members.
pub type Command =
  | help
  | rules
  | history
  | cup
  | status
  | roster
  | singer(Size)
  | rows
  | songs
  | song(SongId)
  | order(Order)
  | preview(List<SongId>)  // With no songs, it's of the program.
  | concert
  | quit

table Verb | usage: Str                   | purpose: Str {
  status   | "status"                     | "the term, the occasion and the hours left"
  roster   | "roster"                     | "every singer's voice, strength and part"
  singer   | "singer NAME"                | "one singer, and what they've rehearsed"
  rows     | "rows"                       | "who stands where"
  songs    | "songs"                      | "the library"
  song     | "song N"                     | "one song's parts, ranges and hard passages"
  program  | "program N N [N]"            | "pick two or three songs for the concert"
  assign   | "assign NAME... PART [in N]" | "give singers a part, in every song or in one"
  stand    | "stand NAME... PLACE"        | "line singers up, from a place such as B3"
  swap     | "swap NAME NAME"             | "have two singers change places"
  chalk    | "chalk"                      | "mark everyone's place, replacing earlier marks"
  restore  | "restore"                    | "send singers back to their chalk marks"
  rehearse | "rehearse N [PART]"          | "an hour with everyone, or with one section"
  coach    | "coach NAME"                 | "an hour on one singer's ear and confidence"
  preview  | "preview [N...]"             | "see how the program would go; it's free"
  concert  | "concert"                    | "sing the program, and end the term"
  cup      | "cup"                        | "this year's County Cup, and your results"
  enter    | "enter"                      | "enter this year's cup, in autumn or spring"
  withdraw | "withdraw"                   | "pull out of the cup; in summer it costs reputation"
  history  | "history"                    | "your concerts so far"
  rules    | "rules"                      | "how singing, rehearsal and scores work"
  help     | "help"                       | "this list"
  quit     | "quit"                       | "leave the game"
}

pub fn help() -> Text {
  Verb.all.map(verb => "  {verb.usage.pad_end(28)}{verb.purpose}").join("\n")
}

pub data Misread { message: Text }

// Repeats a word of the player's, without anything that a terminal would act on.
fn quoted(word: Str) -> Text { "\"{printf.replace_control_chars(word)}\"" }

// The roster and the rows print a * after a star's name, so any name may have one.
fn read_singer(game: Game, word: Str) -> Size {
  game.choir.find(word.trim_suffix("*"))
    else fail Misread { message: "Nobody in the choir is called {quoted(word)}." }
}

fn read_song(game: Game, word: Str) -> SongId {
  if word.to_int() is some(number) and 1 <= number <= game.library.size { return SongId(number) }
  fail Misread { message: "There's no song {quoted(word)}. They go from 1 to {game.library.size}." }
}

fn read_singers(game: Game, words: [Str]) -> List<Size> {
  words.map(word => read_singer(game, word))
}

fn read_part(word: Str) -> Part {
  Part.all.first_where(part => word == part.name or word == part.section or word == part.letter)
    else fail Misread { message: "{quoted(word)} isn't soprano, alto, tenor or bass." }
}

fn read_place(word: Str) -> Place {
  parse_place(word) else fail Misread { message: "{quoted(word)} isn't a place from A1 to C7." }
}

// Returns none for a blank line. Capitals don't matter, and a comma counts as a space.
pub fn parse(game: Game, line: Str) -> Command? {
  plain = line.lower_ascii().replace(",", " ")
  words = plain.words().list()
  first = try words.first()
  verb = Verb.from_name(first)
    else fail Misread { message: "I don't know {quoted(first)}. Type help for the commands." }
  match (verb, words[1..]) {
    (:help, []) => :help
    (:rules, []) => :rules
    (:history, []) => :history
    (:cup, []) => :cup
    (:status, []) => :status
    (:roster, []) => :roster
    (:singer, [name]) => :singer(read_singer(game, name))
    (:rows, []) => :rows
    (:songs, []) => :songs
    (:song, [number]) => :song(read_song(game, number))
    (:program, numbers) => :order(:program(numbers.map(number => read_song(game, number))))
    (:assign, [_, .., part, "in", number]) => {
      singers = read_singers(game, words[1..words.size - 3])
      :order(:assign(singers, read_part(part), read_song(game, number)))
    }
    (:assign, [_, .., part]) => {
      :order(:assign(read_singers(game, words[1..words.size - 1]), read_part(part), none))
    }
    (:stand, [_, .., place]) => {
      :order(:stand(read_singers(game, words[1..words.size - 1]), read_place(place)))
    }
    (:swap, [one, other]) => {
      :order(:stand([read_singer(game, one)], game.choir.members[read_singer(game, other)].place))
    }
    (:chalk, []) => :order(:chalk)
    (:restore, []) => :order(:restore)
    (:rehearse, [number]) => :order(:rehearse(read_song(game, number), none))
    (:rehearse, [number, part]) => :order(:rehearse(read_song(game, number), read_part(part)))
    (:coach, [name]) => :order(:coach(read_singer(game, name)))
    (:enter, []) => :order(:enter)
    (:withdraw, []) => :order(:withdraw)
    (:preview, numbers) => :preview(numbers.map(number => read_song(game, number)))
    (:concert, []) => :concert
    (:quit, []) => :quit
    else => fail Misread { message: "Write it as: {verb.usage}" }
  }
}
