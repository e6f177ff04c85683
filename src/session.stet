// Answers each of the player's lines.
import ./calendar { years }
import ./chronicle
import ./commands { Command }
import ./game { Game, Order, Refusal }
import ./guide
import ./preview { preview }
import ./prose { listed, paragraph }
import ./review { review }
import ./screens

pub data Reply { text: Text, is_last: Bool = false }

pub fn welcome(game: Game) -> Text {
  introduction = paragraph(
    "You have the town's youth choir for {years} years, with a concert every term and never enough "
      + "rehearsal. Voices will break, stars will leave, and anyone who's unsure of a line will sing "
      + "whatever they hear beside them. Type help for the commands, or rules for how it all works."
  )
  "THE CHANGING VOICES (seed {game.seed})\n\n{introduction}\n\n{screens.status(game)}"
}

// Says what an order has done.
fn confirmation(game: Game, order: Order) -> Text {
  match order {
    :program(_) => screens.program_line(game)
    :assign(singers, part, song) => {
      names = listed(Set.of(singers).map(at => game.choir.members[at].singer.name))
      scope = if song is some(id) { game.song(id).title } else { "every song" }
      paragraph("{names} will sing {part.name} in {scope}.")
    }
    :stand(_, _) | :restore => screens.rows(game)
    :chalk => "Everyone's place is chalked."
    :rehearse(id, section) => {
      song = game.song(id)
      who = if section is some(part) { "The {part.section} spend" } else { "The choir spends" }
      "{who} an hour on {song.title}. Hours left: {game.hours_left}.\n{screens.progress(game, song)}"
    }
    :coach(at) => {
      singer = game.choir.members[at].singer
      "After an hour with you, {singer.name} has ear {singer.ear} and confidence {singer.confidence}. "
        + "Hours left: {game.hours_left}."
    }
    :enter | :withdraw => screens.cup_line(game)
  }
}

fn carry_out(edit game: Game, command: Command) -> Text {
  // Looking is free, and so is being refused.
  claim if fails or command is not (:order(_) | :concert) { identical(game, old game) }

  match command {
    :help => commands.help()
    :rules => guide.rules()
    :history => chronicle.history(game)
    :cup => screens.cup_sheet(game)
    :status => screens.status(game)
    :roster => screens.roster(game)
    :singer(at) => screens.singer_sheet(game, game.choir.members[at])
    :rows => screens.rows(game)
    :songs => screens.library(game)
    :song(id) => screens.song_sheet(game, game.song(id))
    :order(order) => {
      game.obey(order)
      confirmation(game, order)
    }
    :preview(songs) => {
      if songs.is_empty() and game.program.is_empty() { fail Refusal.no_program }
      preview(game, if songs.is_empty() { game.program } else { songs })
    }
    :concert => {
      evening = game.hold_concert()
      afterward = if game.is_over() {
        chronicle.farewell(game)
      } else {
        "{chronicle.bulletin(game, evening.news)}\n\n{screens.status(game)}"
      }

      judging = evening.verdict.map(verdict => "{chronicle.announcement(verdict)}\n\n") else ""
      "{review(evening.concert)}\n\n{judging}{afterward}"
    }
    :quit => "You put down the baton."
  }
}

// A blank line gets no reply.
pub fn respond(edit game: Game, line: Str) -> Reply? {
  // A line holds at most one concert, and nothing but a concert gives any hours back.
  claim game.past.size == old game.past.size + 1
    or (game.past == old game.past and 0 <= old game.hours_left - game.hours_left <= 1)

  // Nothing that the player types during a year changes its class, test piece or mark to beat.
  claim if game.term / 3 == old game.term / 3 { game.cup.contest() == (old game.cup).contest() }

  // A choir that isn't entered is never judged.
  claim old game.cup.is_entered or game.cup.verdicts == old game.cup.verdicts

  // The line that ends the tenth year is the last.
  claim if game.past.size == 30 and old game.past.size < 30 {
    result is some(reply) and reply.is_last
  }

  command = try (commands.parse(game, line) catch e { return Reply { text: e.message } })
  text = carry_out(edit game, command) catch refusal { copy refusal.message }
  Reply { text, is_last: command is :quit or game.is_over() }
}
