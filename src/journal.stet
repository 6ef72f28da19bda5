// The player's diary of the road.
import bytes { Bytes }
import ./calendar { Day }
import ./caravan { Caravan }
import ./journey { Stage }
import ./wares

// The screen never shows more than this many.
const max_entries = 12

pub data Entry { day: Day, text: Text, is_bad: Bool = false }

pub type Journal { pub readonly entries: List<Entry> = [] }

pub Journal is Bytes

pub fn Journal.new() -> Journal { Journal {} }

pub fn Journal.write(edit self, day: Day, text: Str, is_bad: Bool = false) {
  @entries.push(Entry { day, text, is_bad })
  if @entries.size > max_entries { _ = @entries.remove(0) }
}

// Records a day on the road, given the caravan in the morning and at night.
pub fn Journal.write_stage(edit self, day: Day, stage: Stage, before: Caravan, after: Caravan) {
  lost_goods = wares.goods
    .filter(ware => after.count(ware) < before.count(ware))
    .map(ware => "{before.count(ware) - after.count(ware)} {ware.name}")
    .join(", ")

  match stage.luck {
    :fair => {}
    :sandstorm => @write(day, "A sandstorm pins you down for a day.", is_bad: true)
    :astray => @write(day, "With no guide, you lose the track, and a day.", is_bad: true)
    :raiders => @write(day, "Raiders fall on the caravan.", is_bad: true)
  }

  if stage.camels_lost > 0 {
    dead = stage.camels_lost.with_noun("camel dies", "camels die")
    @write(day, "The supplies have run out, and {dead}.", is_bad: true)
  }

  if not lost_goods.is_empty() { @write(day, "You lose {lost_goods}.", is_bad: true) }
}
