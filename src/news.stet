// What someone has heard about each town.
import ./atlas { Town }
import ./calendar { Day }
import ./economy { Economy }

// How a town stood when its market closed on `day`.
pub data Report { day: Day, economy: Economy }

pub type News { reports: [Report?; 12] = [none; 12] }

pub fn News.new() -> News { News {} }

pub fn News.about(self, town: Town) -> Report? { @reports[Int(town)] }

pub fn News.record(edit self, town: Town, report: Report) { @reports[Int(town)] = report }

spec fn day_of(report: Report?) -> Int {
  if report is some(heard) { heard.day } else { -1 }
}

// Listens to someone else, and keeps the later word of each town.
pub fn News.hear(edit self, other: News) {
  // Nothing is made up in the telling, and old news never replaces newer.
  claim every town: Town {
    (@about(town) == (old self).about(town) or @about(town) == other.about(town))
      and day_of(@about(town)) == max(day_of((old self).about(town)), day_of(other.about(town)))
  }

  for at in 0..@reports.size {
    if (other.reports[at]?.day else -1) > (@reports[at]?.day else -1) {
      @reports[at] = other.reports[at]
    }
  }
}
