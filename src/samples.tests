// Singers and songs for the tests of several modules.
import ./music { Part }
import ./singers { Percent, Singer, Voice }

// A sixteen-year-old whose voice has settled, with this ear and confidence.
pub fn sample_singer(name: Str, adult: Part, strength: Percent) -> Singer {
  Singer {
    name,
    age_in_terms: 48,
    voice: Voice { adult, changes_at: 39, offset: 0 },
    talent: :steady,
    ear: strength,
    confidence: strength,
  }
}
