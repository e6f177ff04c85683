// The marks on the floor, which say where each singer stood when the player chalked them.
import ./choir { Choir, SingerId }
import ./risers { Place }

// Marks go by id, since a leaver's name may be given to another child.
pub type Chalk { places: Map<SingerId, Place> }

pub fn Chalk.new(choir: Choir) -> Chalk {
  Chalk { places: Map.of(choir.members, member => (member.id, member.place)) }
}

pub fn Chalk.mark(self, singer: SingerId) -> Place? { @places.get(singer) }

// Sends everyone who has a mark back to it. Nobody may share a place, so a newcomer who's standing
// on one swaps with its owner.
pub fn Chalk.restore(self, edit choir: Choir) {
  for at in 0..choir.members.size {
    if @mark(choir.members[at].id) is some(place) { choir.stand(at, place) }
  }
}
