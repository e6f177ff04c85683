// Who is in the choir, what they sing and where they stand.
import ./music { Part }
import ./risers { Place, all_places }
import ./singers { Singer }
import ./songs { SongId }

pub type SingerId = distinct Int

pub data Member {
  id: SingerId,
  singer: Singer,
  place: Place,
  section: Part,
  song_parts: Map<SongId, Part> = Map(),  // The songs in which they leave their section.
}

pub fn Member.part(self, song: SongId) -> Part { @song_parts.get(song) else @section }

pub spec fn has_same_parts(a: Member, b: Member) -> Bool {
  a.section == b.section and identical(a.song_parts, b.song_parts)
}

// `after` has this part in this song, or with none in every song, and otherwise the parts of
// `before`.
pub spec fn is_assigned(before: Member, after: Member, part: Part, song: SongId?) -> Bool {
  after.section == (if song is none { part } else { before.section }) and every any_song: SongId {
    after.part(any_song)
      == if song is none or song == any_song { part } else { before.part(any_song) }
  }
}

pub type Choir { pub readonly members: List<Member> = [], pub readonly admitted: Size = 0 }
  // Nobody shares a place or an id.
  claim every a in 0..@members.size {
    every b in 0..a {
      @members[a].place != @members[b].place and @members[a].id != @members[b].id
    }
  }
  claim every member in @members { Int(member.id) < @admitted }

pub fn Choir.new() -> Choir { Choir {} }

pub fn Choir.names(self) -> List<Text> { @members.map(member => member.singer.name) }

// Returns the position in `members` of the singer with this name.
pub fn Choir.find(self, name: Str) -> Size? {
  @members.find_where(member => member.singer.name.equals_no_case_ascii(name))
}

pub fn Choir.standing_at(self, place: Place) -> Size? {
  @members.find_where(member => member.place == place)
}

// The column that each section gathers around, unless the player says otherwise.
table home_column(part: Part) -> Int {
  :soprano => 0
  :alto    => 3
  :tenor   => 5
  :bass    => 6
}

// Puts a newcomer in their natural part, and in a free place near that section.
pub fn Choir.admit(edit self, take singer: Singer) {
  // The newcomer's id is one that was never given out, so no practice is filed under it.
  claim @members.size == old @members.size + 1 and @admitted == old @admitted + 1
  claim Int(@members[@members.size - 1].id) == old @admitted
  claim @members[@members.size - 1].singer == singer
  claim every song: SongId {
    @members[@members.size - 1].part(song) == singer.natural_part()
  }

  // Nobody else is disturbed.
  claim every at, before in old @members { identical(@members[at], before) }

  section = singer.natural_part()
  place = all_places
      .filter(place => not @members.any(member => member.place == place))
      .min_by(place => ((place.column - home_column(section)).abs(), place.row))
    else panic("the rows have more places than the choir has singers")
  @members.push(Member { id: SingerId(@admitted), singer, place, section })
  @admitted += 1
}

// Moves a singer. Whoever was in that place takes the one that they left.
pub fn Choir.stand(edit self, at: Size, place: Place) {
  require at < @members.size
  claim @members.size == old @members.size and @members[at].place == place
  claim every other, before in old @members {
    moved_to = if other == at {
      place
    } else if before.place == place {
      old @members[at].place
    } else {
      before.place
    }

    identical(@members[other], Member { ..before, place: moved_to })
  }

  if @standing_at(place) is some(other) { @members[other].place = @members[at].place }
  @members[at].place = place
}

// Gives a singer a part in one song, or with none, in every song.
pub fn Choir.assign(edit self, at: Size, part: Part, song: SongId?) {
  require at < @members.size
  claim @members.size == old @members.size
  claim every other, before in old @members {
    after = @members[other]
    after.id == before.id
      and after.singer == before.singer
      and after.place == before.place
      and if other == at {
        is_assigned(before, after, part, song)
      } else {
        has_same_parts(before, after)
      }
  }

  edit member = @members[at]
  if song is some(id) {
    member.song_parts[id] = part
    member.song_parts.retain((_, each) => each != member.section)
  } else {
    member.section = part
    member.song_parts.clear()
  }
}

pub fn Choir.update(edit self, at: Size, take singer: Singer) {
  require at < @members.size
  claim @members.size == old @members.size

  // They keep their id, their place and all of their parts, and nobody else changes.
  claim every other, before in old @members {
    identical(@members[other], if other == at { Member { ..before, singer } } else { before })
  }

  @members[at].singer = singer
}

pub fn Choir.release(edit self, at: Size) {
  require at < @members.size
  claim @members.size == old @members.size - 1 and @admitted == old @admitted
  claim identical(@members, (old @members).without(at))

  _ = @members.remove(at)
}
