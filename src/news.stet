// What someone has heard about each town, the rivals and the hired masters.
import bytes { Bytes }
import ./atlas { Road, Town, distance }
import ./calendar { Day }
import ./economy { Economy }
import ./rivals
import ./wares { Count, Cowries, Ware }

// How a town stood when its market closed on `day`.
pub data Report { day: Day, economy: Economy }

pub data Cargo { ware: Ware, count: Count }

// A rival or a master was seen setting out. `cargo` is the bulk of their load.
pub data Departure { day: Day, road: Road, cargo: Cargo? }

// Returns the day that they'll arrive if nothing delays them.
pub fn Departure.due(self) -> Day { @day + @road.days }

pub type Activity = leaving | resting | waiting | held

// How a hired master stood on `day`, in the town where `road` starts, which was the next that he'd
// take. If he was leaving, read it as a Departure, whose fields it repeats because saves have them
// here. `first_ready` is the day that he was first due to leave, which word in an older save lacks.
pub data Word {
  day: Day,
  road: Road,
  activity: Activity,
  cargo: Cargo?,
  purse: Cowries,
  first_ready: Day? = none,
}

// Returns whether this is from a later stay than a word of him waiting. Older word has only his
// town and his purse to go by, neither of which changes while he waits.
pub fn Word.is_of_later_stay(self, waiting: Word) -> Bool {
  if @day <= waiting.day { return false }
  if @first_ready is some(day) { return day > waiting.day }
  @road.from != waiting.road.from or @purse != waiting.purse
}

// Returns none unless he was seen setting out.
pub fn Word.departure(self) -> Departure? {
  if @activity is :leaving { Departure { day: @day, road: @road, cargo: @cargo } } else { none }
}

// The latest that's been heard: a report of each town, the departure of each rival, and word of
// each master, who is known by the town of his branch. The fields' names are part of the save.
pub type News {
  reports: [Report?; 12] = [none; 12],
  sightings: [Departure?; 7] = [none; 7],
  words: [Word?; 12] = [none; 12],
}

pub News is Bytes

pub fn News.new() -> News { News {} }

pub fn News.about(self, town: Town) -> Report? { @reports[Int(town)] }

pub fn News.record_report(edit self, town: Town, report: Report) { @reports[Int(town)] = report }

pub fn News.rival_departure(self, name: rivals.Name) -> Departure? { @sightings[Int(name)] }

pub fn News.record_rival_departure(edit self, name: rivals.Name, departure: Departure) {
  @sightings[Int(name)] = departure
}

pub fn News.master_word(self, home: Town) -> Word? { @words[Int(home)] }

pub fn News.record_master_word(edit self, home: Town, word: Word) { @words[Int(home)] = word }

spec fn day_of(report: Report?) -> Int {
  if report is some(heard) { heard.day } else { -1 }
}

// There has been time for all of this news to get `here` by `day`, on the quickest roads.
pub spec fn News.could_reach(self, here: Town, day: Int) -> Bool {
  every town: Town {
    if @about(town) is some(report) { report.day + distance(town, here) <= day }
  }
    and every name: rivals.Name {
      if @rival_departure(name) is some(seen) { seen.day + distance(seen.road.from, here) <= day }
    }
    and every home: Town {
      if @master_word(home) is some(word) { word.day + distance(word.road.from, here) <= day }
    }
}

// Listens to someone else, and keeps the later word of each town, rival and master.
pub fn News.hear(edit self, other: News) {
  // Nothing is made up in the telling, and old news never replaces newer.
  claim every town: Town {
    (@about(town) == (old self).about(town) or @about(town) == other.about(town))
      and day_of(@about(town)) == max(day_of((old self).about(town)), day_of(other.about(town)))
  }

  claim every name: rivals.Name {
    @rival_departure(name) == (old self).rival_departure(name)
      or @rival_departure(name) == other.rival_departure(name)
  }

  claim every home: Town {
    @master_word(home) == (old self).master_word(home)
      or @master_word(home) == other.master_word(home)
  }

  keep_later(edit @reports, other.reports, report => report.day)
  keep_later(edit @sightings, other.sightings, departure => departure.day)
  keep_later(edit @words, other.words, word => word.day)
}

fn keep_later<T: Plain, n>(edit ours: [T?; n], theirs: [T?; n], date: fn(T) -> Day) {
  for at in 0..n {
    heard = theirs[at] else continue
    if ours[at] is some(known) and date(known) >= date(heard) { continue }
    ours[at] = heard
  }
}
