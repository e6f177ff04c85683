// The thirty terms of a game, and the occasion that each one's concert is for.
import ./singers { terms_per_year }
import ./songs { Mood }

pub const years = 10
pub const term_count = years * terms_per_year

// Term 0 is the first autumn.
pub type Term = Int where 0 <= it < term_count
pub type Season = autumn | spring | summer

pub table Occasion | title: Str                | mood: Mood {
  harvest          | "the Harvest Supper"      | :joyful
  remembrance      | "the Remembrance Service" | :solemn
  lanterns         | "Lantern Night"           | :tender
  fools            | "the April Fools' Gala"   | :playful
  vigil            | "the Abbey Vigil"         | :solemn
  wedding          | "the Town Wedding"        | :joyful
  regatta          | "the Regatta"             | :playful
  fair             | "the Midsummer Fair"      | :joyful
  leavers          | "the Leavers' Evening"    | :tender
}

table occasions(season: Season) -> [Occasion; 3] {
  :autumn => [:harvest, :remembrance, :lanterns]
  :spring => [:vigil, :fools, :wedding]
  :summer => [:regatta, :fair, :leavers]
}

pub fn year(term: Term) -> Int { term / terms_per_year + 1 }
pub fn season(term: Term) -> Season { Season.all[term % terms_per_year] }
pub fn term_name(term: Term) -> Text { "Year {year(term)}, {season(term).name}" }

// The County Cup is judged in summer, when it's too late to enter, or to withdraw for free.
pub fn is_cup_term(term: Term) -> Bool { season(term) is :summer }

// The occasions come around every three years, so the player can plan ahead. The `+ 1` gives year
// 10 the last occasion of each season, so that the game ends on the Leavers' Evening.
pub fn occasion(term: Term) -> Occasion { occasions(season(term))[(year(term) + 1) % 3] }
