// Makes up the children who join the choir.
import random { Rng }
import ./choir { Choir }
import ./music { Part }
import ./singers { Percent, Singer, Talent, Voice, adjusted, terms_per_year }

const girls_names: List<Text> = [
  "Ada", "Amara", "Bea", "Bronwen", "Carys", "Cleo", "Dara", "Dot", "Edie", "Esme", "Farah",
  "Fern", "Greta", "Hana", "Hattie", "Imogen", "Ines", "Iris", "Juno", "Kezia", "Lena", "Lotte",
  "Mabel", "Mei", "Nadia", "Nell", "Odile", "Opal", "Petra", "Priya", "Rhea", "Rosa", "Sadie",
  "Suki", "Tess", "Thea", "Una", "Vera", "Willa", "Xenia", "Yara", "Zoe",
]

const boys_names: List<Text> = [
  "Abe", "Arlo", "Ben", "Bram", "Cal", "Cyrus", "Dev", "Dylan", "Eli", "Emil", "Felix", "Finn",
  "Gus", "Hamid", "Hugo", "Idris", "Ivo", "Jonah", "Jude", "Kit", "Kofi", "Leo", "Luca", "Milo",
  "Musa", "Ned", "Nico", "Omar", "Otto", "Piet", "Quinn", "Rafi", "Rory", "Sam", "Seth", "Theo",
  "Tomas", "Uri", "Vik", "Wilf", "Yusuf", "Zeb",
]

// A newcomer isn't named after anyone in the choir, or any of this many recent leavers. Older names
// have to come around again: each list has 42, and these 20 and a choir of 18 leave at least four.
const remembered_leavers = 20

// Steady learners are the commonest, and naturals are rare.
const talents: List<Talent> = [
  :slow,
  :slow,
  :steady,
  :steady,
  :steady,
  :steady,
  :quick,
  :quick,
  :gifted,
]

// Each founder's age, and what their voice will settle as. Every part has someone to lead it at
// first, and a voice is about to break.
const founders: List<(Int, Part)> = [
  (17, :soprano),
  (17, :bass),
  (16, :alto),
  (16, :tenor),
  (15, :bass),
  (15, :tenor),
  (14, :soprano),
  (13, :alto),
  (12, :bass),
  (12, :tenor),
  (11, :soprano),
  (10, :alto),
  (10, :bass),
  (9, :tenor),
]

// The name is one that isn't in `taken`.
fn new_singer(age: Int, adult: Part, taken: [Text], edit rng: Rng) -> Singer {
  var voice = Voice { adult, changes_at: 0, offset: rng.between(-1, 1) }

  // Every voice has settled by fifteen.
  voice.changes_at = (if voice.breaks() { 13 } else { 12 }) * terms_per_year + rng.below(4)
  names =
    (if voice.breaks() { boys_names } else { girls_names }).filter(name => not taken.has(name))
  talent = talents[rng.below(talents.size)]
  Singer {
    name: rng.choice(names) else panic("there are more names than can be taken"),
    age_in_terms: age * terms_per_year + rng.below(terms_per_year),
    voice,
    talent,
    ear: rng.between(15, 30) + (age - 9) * (3 + talent.growth) * 2 / 3,
    confidence: rng.between(35, 60),
  }
}

pub fn founding_choir(edit rng: Rng) -> Choir {
  claim result.members.size == 14
  claim every member in result.members { member.singer.confidence >= 35 }

  var choir = Choir.new()
  for (age, adult) in founders {
    var singer = new_singer(age, adult, choir.names(), edit rng)

    // The older ones have had years in the choir already.
    singer.ear = adjusted(singer.ear, 3 * (age - 9))
    singer.confidence = adjusted(singer.confidence, 2 * (age - 9))

    // The first is a star, whom the player has just one year to replace.
    if choir.members.is_empty() { singer = Singer { ..singer, ear: 92, confidence: 90 } }
    choir.admit(singer)
  }

  choir
}

// A newcomer usually has the adult voice that the choir will be shortest of. A choir with a good
// name draws better ears.
pub fn recruit(choir: Choir, reputation: Percent, former_names: [Text], edit rng: Rng) -> Singer {
  claim result.confidence >= 35

  var parts = copy Part.all[..]
  rng.shuffle(edit parts)
  if rng.below(4) > 0 {
    parts.sort_by(part => choir.members.count(member => member.singer.voice.adult == part))
  }

  taken = choir.names() + former_names.last_items(remembered_leavers)
  var singer = new_singer(rng.between(9, 13), parts[0], taken, edit rng)
  singer.ear = adjusted(singer.ear, reputation / 5)
  singer
}
