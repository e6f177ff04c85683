// The marks on the floor, which say where each singer stood when the player chalked them.
import ./choir { Choir, Member, SingerId }
import ./risers { Place }

// Marks go by id, since a leaver's name may be given to another child.
pub type Chalk { places: Map<SingerId, Place> }
  // No two singers have the same mark.
  claim every one, place in @places {
    every other, other_place in @places { one == other or place != other_place }
  }

pub fn Chalk.new(choir: Choir) -> Chalk {
  claim result.shows(choir.members)

  Chalk { places: Map.of(choir.members, member => (member.id, member.place)) }
}

pub fn Chalk.mark(self, singer: SingerId) -> Place? { @places.get(singer) }

// Each of these members is standing on their mark, and nobody else has one.
pub spec fn Chalk.shows(self, members: [Member]) -> Bool {
  (every member in members { @mark(member.id) == member.place }) and every singer: SingerId {
    @mark(singer) is none or any member in members { member.id == singer }
  }
}

// Everyone with a mark is on it. The rest are where they were, unless that was the mark of someone
// who's still in the choir.
pub spec fn Chalk.is_restored(self, before: [Member], after: [Member]) -> Bool {
  after.size == before.size and every at, member in before {
    if @mark(member.id) is some(place) {
      after[at].place == place
    } else {
      after[at].place == member.place or any owner in before { @mark(owner.id) == member.place }
    }
  }
}

// Sends everyone who has a mark back to it. Nobody may share a place, so a newcomer who's standing
// on one swaps with its owner.
pub fn Chalk.restore(self, edit choir: Choir) {
  claim @is_restored(old choir.members, choir.members)

  // Nothing changes but where they stand.
  claim choir.members.size == old choir.members.size and choir.admitted == old choir.admitted
  claim every at, before in old choir.members {
    identical(choir.members[at], Member { ..before, place: choir.members[at].place })
  }

  for at in 0..choir.members.size {
    if @mark(choir.members[at].id) is some(place) { choir.stand(at, place) }
  }
}
