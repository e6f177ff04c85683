// The orders that the player gives between concerts.
part of game

// A singer is a position in the choir's members.
pub type Order =
  | program(List<SongId>)
  | assign(singers: List<Size>, part: Part, song: SongId?)  // With no song, it's for all of them.
  | stand(singers: List<Size>, first: Place)  // They go side by side, from that place to the right.
  | chalk  // Marks where everyone stands.
  | restore  // Sends them back to their marks.
  | rehearse(song: SongId, section: Part?)  // With no section, it's for everyone.
  | coach(singer: Size)
  | enter  // For this year's cup.
  | withdraw

pub fn Order.takes_an_hour(self) -> Bool { self is :rehearse(_, _) | :coach(_) }

fn Game.refusal(self, order: Order) -> Refusal? {
  if @is_over() { return :game_over }
  if order.takes_an_hour() and @hours_left == 0 { return :no_hours }
  match order {
    :program(songs) => {
      if not shortest_program <= songs.size <= longest_program { return :program_size }
      if Set.of(songs).size < songs.size { return :repeated_song }
    }
    :assign(_, _, _) => {}
    :stand(singers, first) => {
      if Set.of(singers).size < singers.size { return :repeated_singer }
      if first.column + singers.size > places_per_row { return :row_too_short }
    }
    :chalk => {}
    :restore => if @chalk is none { return :not_chalked }
    :rehearse(song, section) => {
      attending = @choir.members.filter(member => attends(member, song, section))
      if attending.is_empty() { return :empty_section }
      if attending.all(member => @practice.known_by(member, song) == 100) {
        return :nothing_to_learn
      }
    }
    :coach(at) => {
      singer = @choir.members[at].singer
      if singer.coached() == singer { return :nothing_to_learn }
    }
    :enter => {
      if @cup.is_entered { return :already_entered }
      if is_cup_term(@term) { return :entries_closed }
    }
    :withdraw => if not @cup.is_entered { return :not_entered }
  }

  none
}

// An hour can be spent if there's one left, and somebody would learn from it.
spec fn Game.allows(self, order: Order) -> Bool {
  @past.size < 30 and match order {
    :program(songs) => is_a_program(songs)
    :assign(_, _, _) => true
    :stand(singers, first) => first.column + singers.size <= 7 and every a in 0..singers.size {
      every b in 0..a { singers[a] != singers[b] }
    }
    :chalk => true
    :restore => @chalk is not none
    :rehearse(song, section) => @hours_left > 0 and any member in @choir.members {
      known = @practice.of(member.id, song, member.part(song))
      known_after(known, member.part(song), section) > known
    }
    :coach(at) => @hours_left > 0
      and at < @choir.members.size
      and (@choir.members[at].singer.ear < 100 or @choir.members[at].singer.confidence < 100)
    :enter => not @cup.is_entered and @term % 3 != 2
    :withdraw => @cup.is_entered
  }
}

pub fn Game.obey(edit self, order: Order) {
  // Every order that the rules allow is obeyed, and one that's refused costs nothing.
  claim succeeds == (old self).allows(order)
  claim if fails { identical(self, old self) }

  // One that's obeyed does just what it should. Each subject's rules are below.
  claim if succeeds { hours_follow_order(old self, order, self) }
  claim if succeeds { practice_follows_order(old self, order, self) }
  claim if succeeds { singers_follow_order(old self, order, self) }
  claim if succeeds { places_follow_order(old self, order, self) }
  claim if succeeds { program_follows_order(old self, order, self) }
  claim if succeeds { entry_follows_order(old self, order, self) }

  // No order touches the library or the past.
  claim @library == old @library and @past == old @past
  claim @term == old @term and @seed == old @seed

  if @refusal(order) is some(reason) { fail reason }
  if order.takes_an_hour() { @hours_left -= 1 }
  match order {
    :program(songs) => @program = songs
    :assign(singers, part, song) => for at in singers { @choir.assign(at, part, song) }
    :stand(singers, first) => for step, at in singers {
      @choir.stand(at, Place { ..first, column: first.column + step })
    }
    :chalk => @chalk = Chalk.new(@choir)
    :restore => if @chalk is some(chalk) { chalk.restore(edit @choir) }
    :rehearse(song, section) => @practice.rehearse(@choir.members, song, section)
    :coach(at) => @choir.update(at, @choir.members[at].singer.coached())
    :enter => @cup.enter()
    :withdraw => {
      @cup.withdraw()
      if is_cup_term(@term) { @reputation = adjusted(@reputation, -late_withdrawal_cost) }
    }
  }
}

// Each rehearsal or lesson takes an hour that was left, and nothing else takes any time.
spec fn hours_follow_order(before: Game, order: Order, after: Game) -> Bool {
  if order is :rehearse(_, _) | :coach(_) {
    before.hours_left >= 1 and after.hours_left == before.hours_left - 1
  } else {
    after.hours_left == before.hours_left
  }
}

// Only a rehearsal touches what anyone has rehearsed, so a change of part never does. It adds one
// hour's worth to the part that each singer now has in its song, and teaches nothing else.
spec fn practice_follows_order(before: Game, order: Order, after: Game) -> Bool {
  :rehearse(song, section) = order else return identical(after.practice, before.practice)
  adds_an_hour = every member in after.choir.members {
    part = member.part(song)
    after.practice.of(member.id, song, part)
      == known_after(before.practice.of(member.id, song, part), part, section)
  }

  adds_an_hour and every singer: SingerId, any_song: SongId, part: Part {
    after.practice.of(singer, any_song, part) == before.practice.of(singer, any_song, part)
      or (any_song == song
        and any member in after.choir.members { member.id == singer and member.part(song) == part })
  }
}

// Nobody joins or leaves, and only a lesson changes a singer. Parts change only for those who are
// assigned one, and only in the songs that it's for.
spec fn singers_follow_order(before: Game, order: Order, after: Game) -> Bool {
  after.choir.members.size == before.choir.members.size and every at, was in before.choir.members {
    now = after.choir.members[at]
    now.id == was.id
      and now.singer == (if order == :coach(at) { was.singer.coached() } else { was.singer })
      and if order is :assign(singers, part, song) and singers.has(at) {
        is_assigned(was, now, part, song)
      } else {
        has_same_parts(was, now)
      }
  }
}

// The marks are where everyone stood at the last `chalk`, and `restore` sends them back there.
// Only that and `stand` move anyone.
spec fn places_follow_order(before: Game, order: Order, after: Game) -> Bool {
  (was, now) = (before.choir.members, after.choir.members)
  are_marks_right = if order is :chalk {
    after.chalk is some(chalk) and chalk.shows(was)
  } else {
    identical(after.chalk, before.chalk)
  }

  are_marks_right and now.size == was.size and match order {
    :stand(singers, first) => is_lined_up(was, singers, first, now)
    :restore => after.chalk is some(chalk) and chalk.is_restored(was, now)
    else => every at, member in was { now[at].place == member.place }
  }
}

// These singers stand side by side from `first`, and anyone else moves only to make room for them.
spec fn is_lined_up(before: [Member], singers: [Size], first: Place, after: [Member]) -> Bool {
  are_in_place = every step, at in singers {
    at < after.size
      and after[at].place.row == first.row
      and after[at].place.column == first.column + step
  }

  are_in_place and after.size == before.size and every at, member in before {
    after[at].place == member.place
      or singers.has(at)
      or (member.place.row == first.row and 0 <= member.place.column - first.column < singers.size)
  }
}

// The program is the last one that the player picked.
spec fn program_follows_order(before: Game, order: Order, after: Game) -> Bool {
  after.program == if order is :program(songs) { songs } else { before.program }
}

// The choir is entered just when the player says so, and no order changes what it's up against.
// Only a withdrawal in summer costs any reputation.
spec fn entry_follows_order(before: Game, order: Order, after: Game) -> Bool {
  is_entered = if order is :enter | :withdraw { order is :enter } else { before.cup.is_entered }
  cost = if order is :withdraw and before.term % 3 == 2 { 5 } else { 0 }
  after.cup.is_entered == is_entered
    and after.cup.contests == before.cup.contests
    and after.cup.verdicts == before.cup.verdicts
    and after.reputation == max(before.reputation - cost, 0)
}
