// The game's year has twelve months of thirty days.

// Day 0 is the first of November 1351.
pub type Day = Int where it >= 0

pub const days_per_month = 30
pub const days_per_year = 360

const first_year = 1351
const first_month = 11

const month_names = [
  "January", "February", "March", "April", "May", "June",
  "July", "August", "September", "October", "November", "December",
]

pub table Season | title: Str {
  cool           | "cool season"
  hot            | "hot season"
  wet            | "rains"
}

// Returns 1 for January.
pub fn month(day: Day) -> Int { (day / days_per_month + first_month - 1) % 12 + 1 }

pub fn season(day: Day) -> Season {
  match month(day) {
    3..=6 => :hot
    7..=10 => :wet
    else => :cool
  }
}

// Returns words such as "3 Nov".
pub fn short_date(day: Day) -> Text {
  "{day % days_per_month + 1} {month_names[month(day) - 1][..3]}"
}

pub fn date(day: Day) -> Text {
  "{short_date(day)} {first_year + (day / days_per_month + first_month - 1) / 12}"
}

pub fn ago(day: Day, today: Day) -> Text {
  if day == today { "today" } else { "{(today - day).with_noun("day", "days")} ago" }
}

expect date(0) == "1 Nov 1351" and date(59) == "30 Dec 1351" and date(60) == "1 Jan 1352"
expect [season(119), season(120), season(240), season(360)] == [:cool, :hot, :wet, :cool]
