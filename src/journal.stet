// The player's diary: the road, the house, hired caravans and the lenders.
import bytes { Bytes }
import ./atlas { Town }
import ./calendar { Day }
import ./caravan { Caravan }
import ./journey { Stage }
import ./news { Word }
import ./wares

// Older lines drop out, since the screen has room for no more.
const max_entries = 12

pub data Entry { day: Day, text: Text, is_bad: Bool = false }

pub type Journal {
  pub readonly entries: List<Entry> = [],
  // For each branch, the word behind the last line about its caravan being stuck.
  told: [Word?; 12] = [none; 12],
  // The date of the latest line that has dropped out.
  last_dropped: Day = 0,
}
  // A stay that's been told of is never forgotten, even when its line drops out.
  claim every pub method {
    every home: Town {
      every stay: Day {
        if (old self).is_done_with(home, stay) { @is_done_with(home, stay) }
      }
    }
  }

pub Journal is Bytes

// There's been a line for the stay in which this branch's master was first ready on that day, or
// for a later one.
spec fn Journal.is_done_with(self, home: Town, first_ready: Day) -> Bool {
  @told[Int(home)] is some(last) and first_ready <= last.day
}

pub fn Journal.new() -> Journal { Journal {} }

pub fn Journal.write(edit self, day: Day, text: Str, is_bad: Bool = false) {
  @entries.push(Entry { day, text, is_bad })
  if @entries.size > max_entries { @last_dropped = @entries.remove(0).day }
}

// Returns whether the latest `rows` lines include every one that was written after that day.
pub fn Journal.fits_since(self, day: Day, rows: Size) -> Bool {
  @last_dropped <= day and @entries.count(entry => entry.day > day) <= rows
}

// Records a day on the road, given the caravan in the morning and at night.
pub fn Journal.write_stage(edit self, day: Day, stage: Stage, before: Caravan, after: Caravan) {
  lost_goods = wares.goods
    .filter(ware => after.count(ware) < before.count(ware))
    .map(ware => "{before.count(ware) - after.count(ware)} {ware.name}")
    .join(", ")

  match stage.luck {
    :fair => {}
    :sandstorm => @write(day, "A sandstorm pins you down for a day.", is_bad: true)
    :astray => @write(day, "With no guide, you lose the track, and a day.", is_bad: true)
    :raiders => @write(day, "Raiders fall on the caravan.", is_bad: true)
  }

  if stage.camels_lost > 0 {
    dead = stage.camels_lost.with_noun("camel dies", "camels die")
    @write(day, "The supplies have run out, and {dead}.", is_bad: true)
  }

  if not lost_goods.is_empty() { @write(day, "You lose {lost_goods}.", is_bad: true) }
}

// Records that the caravan from `home` is stuck, if this word says so and its stay has had no line.
pub fn Journal.write_if_stuck(edit self, day: Day, home: Town, word: Word) {
  claim if word.activity is not :waiting { identical(self, old self) }
  claim if word.activity is :waiting and word.first_ready is some(stay) and stay <= word.day {
    @is_done_with(home, stay)
      and if (old self).is_done_with(home, stay) {
        identical(self, old self)
      } else {
        @entries.last() is some(line) and line.day == day and line.is_bad
      }
  }

  if word.activity is not :waiting { return }
  if @told[Int(home)] is some(last) and not word.is_of_later_stay(last) { return }

  @told[Int(home)] = word
  @write(day, stuck_line(home, word, day), is_bad: true)
}

// Word from an earlier day gives its age, since he may have got away by now.
fn stuck_line(home: Town, word: Word, today: Day) -> Text {
  plight = "stuck in {word.road.from.title} with {word.purse.with_commas()}"
  if word.day == today {
    "Your {home.title} caravan is {plight}."
  } else {
    "{today - word.day}d ago: {home.title} caravan {plight}."
  }
}
