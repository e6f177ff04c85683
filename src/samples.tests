// Singers and songs for the tests of several modules.
import ./choir { Choir }
import ./music { Part }
import ./risers { parse_place }
import ./singers { Percent, Singer, Voice }
import ./songs { Line, Passage, Song, SongId }

// A sixteen-year-old whose voice has settled, with this ear and confidence.
pub fn sample_singer(name: Str, adult: Part, strength: Percent) -> Singer {
  Singer {
    name,
    age_in_terms: 48,
    voice: Voice { adult, changes_at: 39, offset: 0 },
    talent: :steady,
    ear: strength,
    confidence: strength,
  }
}

// Each singer has a name, a voice, a strength and a place.
pub fn sample_choir(singers: [(Str, Part, Percent, Str)]) -> Choir {
  var choir = Choir.new()
  for at, (name, adult, strength, place) in singers {
    choir.admit(sample_singer(name, adult, strength))
    choir.stand(at, parse_place(place) else panic("the test names a real place"))
  }

  choir
}

// A song of grade 1, in which each part repeats one note: G5, A4, E4 or C3. With no practice, it
// takes a strength of 50 to hold a line.
pub fn sample_song() -> Song {
  lines = [79, 69, 64, 48].map(pitch => Line { notes: [pitch; 8] })
  passages = ["opening", "verse", "bridge", "finale"].map(name => Passage { name, lines })
  Song { id: SongId(1), title: "Drone", mood: :solemn, grade: 1, passages }
}
