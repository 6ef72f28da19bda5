// How the screen's rows are shared out.

// With less room than this, a price or a warning could be cut off.
pub const min_columns = 80
pub const min_rows = 24

// With no panel open, the status bar is above the map, and the rows under it are for the journal,
// any answer and the list of keys.
const status_rows = 2
const rows_under_map = 5
pub const rows_around_map = status_rows + rows_under_map

// A town has too many keys to list on one row. A panel and the road have few.
pub const key_rows_in_town = 2
pub const key_rows = 1

pub fn journal_rows_in_town(has_answer: Bool) -> Size {
  rows_under_map - key_rows_in_town - if has_answer { 1 } else { 0 }
}

pub const journal_rows_on_road = rows_under_map - key_rows

// The last screen lists its keys in a dialog, and any answer there takes a row from the map.
pub const journal_rows_at_end = rows_under_map
