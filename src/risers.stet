// The rows that the choir stands in, and who can hear whom.

pub const row_count = 3
pub const places_per_row = 7

pub type Row = Int where 0 <= it < row_count  // Row 0 is the front.
pub type Column = Int where 0 <= it < places_per_row
pub data Place { row: Row, column: Column }

pub const row_letters: [Text; row_count] = ["A", "B", "C"]

pub const all_places = List.filled_by(row_count * places_per_row, at => Place {
  row: at / places_per_row,
  column: at % places_per_row,
})

pub fn Place.text(self) -> Text { "{row_letters[@row]}{@column + 1}" }

pub fn parse_place(word: Str) -> Place? {
  all_places.first_where(place => place.text().equals_no_case_ascii(word))
}

// Earshot is the eight places around a singer.
pub spec fn is_within_earshot(a: Place, b: Place) -> Bool {
  a != b and -1 <= a.row - b.row <= 1 and -1 <= a.column - b.column <= 1
}

// Voices carry forward and sideways better than backward.
table carry_over(rows_behind: Int, columns_apart: Int) -> Size {
  0  | 1 => 4
  1  | 0 => 4
  1  | 1 => 3
  -1 | 0 => 2
  -1 | 1 => 1
  _  | _ => 0
}

// How well the listener hears the source, from 0 for not at all up to 4.
pub fn carry(source: Place, listener: Place) -> Size {
  claim (result > 0) == is_within_earshot(source, listener)

  carry_over(source.row - listener.row, (source.column - listener.column).abs())
}
