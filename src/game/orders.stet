// The orders that the player gives between concerts.
part of game

// A singer is a position in the choir's members.
pub type Order =
  | program(List<SongId>)
  | assign(singers: List<Size>, part: Part, song: SongId?)  // With no song, it's for all of them.
  | stand(singers: List<Size>, first: Place)  // They go side by side, from that place to the right.
  | chalk  // Marks where everyone stands.
  | restore  // Sends them back to their marks.
  | rehearse(song: SongId, section: Part?)  // With no section, it's for everyone.
  | coach(singer: Size)
  | enter  // For this year's cup.
  | withdraw

pub fn Order.takes_an_hour(self) -> Bool { self is :rehearse(_, _) | :coach(_) }

fn Game.refusal(self, order: Order) -> Refusal? {
  if @is_over() { return :game_over }
  if order.takes_an_hour() and @hours_left == 0 { return :no_hours }
  match order {
    :program(songs) => {
      if not shortest_program <= songs.size <= longest_program { return :program_size }
      if Set.of(songs).size < songs.size { return :repeated_song }
    }
    :assign(_, _, _) => {}
    :stand(singers, first) => {
      if Set.of(singers).size < singers.size { return :repeated_singer }
      if first.column + singers.size > places_per_row { return :row_too_short }
    }
    :chalk => {}
    :restore => if @chalk is none { return :not_chalked }
    :rehearse(song, section) => {
      attending = @choir.members.filter(member => attends(member, song, section))
      if attending.is_empty() { return :empty_section }
      if attending.all(member => @practice.known_by(member, song) == 100) {
        return :nothing_to_learn
      }
    }
    :coach(at) => {
      singer = @choir.members[at].singer
      if singer.coached() == singer { return :nothing_to_learn }
    }
    :enter => {
      if @cup.is_entered { return :already_entered }
      if is_cup_term(@term) { return :entries_closed }
    }
    :withdraw => if not @cup.is_entered { return :not_entered }
  }

  none
}

// An hour can be spent if there's one left, and somebody would learn from it.
spec fn Game.allows(self, order: Order) -> Bool {
  @past.size < 30 and match order {
    :program(songs) => is_a_program(songs)
    :assign(_, _, _) => true
    :stand(singers, first) => first.column + singers.size <= 7 and every a in 0..singers.size {
      every b in 0..a { singers[a] != singers[b] }
    }
    :chalk => true
    :restore => @chalk is not none
    :rehearse(song, section) => @hours_left > 0 and any member in @choir.members {
      known = @practice.of(member.id, song, member.part(song))
      known_after(known, member.part(song), section) > known
    }
    :coach(at) => @hours_left > 0
      and at < @choir.members.size
      and (@choir.members[at].singer.ear < 100 or @choir.members[at].singer.confidence < 100)
    :enter => not @cup.is_entered and @term % 3 != 2
    :withdraw => @cup.is_entered
  }
}

spec fn is_along(first: Place, steps: Int, place: Place) -> Bool {
  place.row == first.row and place.column == first.column + steps
}

pub fn Game.obey(edit self, order: Order) {
  // Every order that the rules allow is obeyed, and one that's refused costs nothing.
  claim succeeds == (old self).allows(order)
  claim if fails { identical(self, old self) }

  // Only a rehearsal touches what anyone has rehearsed, so a change of part never does.
  claim order is :rehearse(_, _) or identical(@practice, old @practice)

  // A rehearsal teaches only its own song, and only the part that each singer has in it now.
  claim every singer: SingerId, song: SongId, part: Part {
    @practice.of(singer, song, part) == (old @practice).of(singer, song, part)
      or (order is :rehearse(rehearsed, _)
        and rehearsed == song
        and any member in @choir.members { member.id == singer and member.part(song) == part })
  }

  // It adds one hour's worth to what they knew of that part.
  claim if succeeds and order is :rehearse(song, section) {
    every member in @choir.members {
      part = member.part(song)
      @practice.of(member.id, song, part)
        == known_after((old @practice).of(member.id, song, part), part, section)
    }
  }

  // Each rehearsal or lesson takes an hour that was left, and nothing else takes any time.
  claim if succeeds and order is :rehearse(_, _) | :coach(_) {
    old @hours_left >= 1 and @hours_left == old @hours_left - 1
  } else {
    @hours_left == old @hours_left
  }

  // Nobody joins or leaves, and only a lesson changes a singer.
  claim @choir.members.size == old @choir.members.size
  claim every at, before in old @choir.members {
    is_coached = succeeds and order == :coach(at)
    @choir.members[at].id == before.id
      and @choir.members[at].singer
        == if is_coached { before.singer.coached() } else { before.singer }
  }

  // Parts change only for those who are assigned one, and only in the songs that it's for.
  claim every at, before in old @choir.members {
    if succeeds and order is :assign(singers, part, song) and singers.has(at) {
      is_assigned(before, @choir.members[at], part, song)
    } else {
      has_same_parts(before, @choir.members[at])
    }
  }

  // Singers stand where they're told to, and anyone else moves only to make room for them. Who
  // moves for `restore` is claimed below.
  claim if succeeds and order is :stand(singers, first) {
    every step, at in singers { is_along(first, step, @choir.members[at].place) }
  }

  claim every at, before in old @choir.members {
    @choir.members[at].place == before.place
      or order is :restore
      or (order is :stand(singers, first)
        and (singers.has(at)
          or (before.place.row == first.row
            and 0 <= before.place.column - first.column < singers.size)))
  }

  // The marks are where everyone stood at the last `chalk`, and `restore` sends them back there.
  claim if succeeds and order is :chalk {
    @chalk is some(chalk) and chalk.shows(old @choir.members)
  } else {
    identical(@chalk, old @chalk)
  }

  claim if succeeds and order is :restore {
    @chalk is some(chalk) and chalk.is_restored(old @choir.members, @choir.members)
  }

  // The program is the last one that the player picked, and no order touches the library or the
  // past.
  claim @program == if succeeds and order is :program(songs) { songs } else { old @program }
  claim @library == old @library and @past == old @past
  claim @term == old @term and @seed == old @seed

  // The choir is entered just when the player says so, and no order changes what it's up against.
  claim @cup.is_entered
    == if succeeds and order is :enter | :withdraw { order is :enter } else { old @cup.is_entered }
  claim @cup.contests == old @cup.contests and @cup.verdicts == old @cup.verdicts

  // Only a withdrawal in summer costs any reputation.
  claim if succeeds and order is :withdraw and @term % 3 == 2 {
    @reputation == max(old @reputation - 5, 0)
  } else {
    @reputation == old @reputation
  }

  if @refusal(order) is some(reason) { fail reason }
  if order.takes_an_hour() { @hours_left -= 1 }
  match order {
    :program(songs) => @program = songs
    :assign(singers, part, song) => for at in singers { @choir.assign(at, part, song) }
    :stand(singers, first) => for step, at in singers {
      @choir.stand(at, Place { ..first, column: first.column + step })
    }
    :chalk => @chalk = Chalk.new(@choir)
    :restore => if @chalk is some(chalk) { chalk.restore(edit @choir) }
    :rehearse(song, section) => @practice.rehearse(@choir.members, song, section)
    :coach(at) => @choir.update(at, @choir.members[at].singer.coached())
    :enter => @cup.enter()
    :withdraw => {
      @cup.withdraw()
      if is_cup_term(@term) { @reputation = adjusted(@reputation, -late_withdrawal_cost) }
    }
  }
}
