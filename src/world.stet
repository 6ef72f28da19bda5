// The passing of days: towns, merchants, and the travelers who carry news between them.
import arrays
import random { Rng }
import ./atlas { Town }
import ./calendar { Day }
import ./economy { Economy }
import ./journey { Stage }
import ./merchant { Merchant }
import ./news { News, Report }

// A traveler sets out each way along a road about once in this many days.
const traveler_odds = 6

// `news` is the talk of the town.
pub data Place { economy: Economy, news: News = News.new() }

// A pilgrim or a courier, who carries the news but no cargo.
pub data Traveler { to: Town, arrival: Day, news: News }

pub data World {
  seed: Int,
  day: Day = 0,
  places: [Place; 12],
  travelers: List<Traveler> = [],
  player: Merchant,
}

pub fn World.new(seed: Int, player: Merchant) -> World {
  World { seed, places: arrays.map(Town.all, town => Place { economy: Economy.new(town) }), player }
}

pub fn World.place(self, town: Town) -> edit Place { @places[Int(town)] }

fn swap_news(edit merchant: Merchant, edit places: [Place; 12]) {
  town = merchant.within_earshot() else return
  edit talk = places[Int(town)].news
  talk.hear(merchant.news)
  merchant.news.hear(talk)
}

fn World.gossip(edit self) { swap_news(edit @player, edit @places) }

// The markets close, and travelers leave with the day's news.
fn World.dusk(edit self, edit rng: Rng) {
  for town in Town.all {
    edit place = @place(town)
    place.news.record(town, Report { day: @day, economy: place.economy })
  }

  @gossip()
  for town in Town.all {
    for road in town.roads() {
      if rng.below(traveler_odds) > 0 { continue }
      arrival = @day + road.days + rng.below(3)
      @travelers.push(Traveler { to: road.to, arrival, news: @place(town).news })
    }
  }
}

fn World.welcome_travelers(edit self) {
  for traveler in @travelers {
    if traveler.arrival <= @day { @places[Int(traveler.to)].news.hear(traveler.news) }
  }

  today = @day
  @travelers.retain(traveler => traveler.arrival > today)
}

// Moves on to tomorrow, and returns what befell the player on the road. Luck comes from the seed
// and the date, so loading a game again doesn't change it.
pub fn World.pass_day(edit self) -> Stage? {
  var rng = random.stream(@seed, @day)
  @dusk(edit rng)
  @day += 1

  for town in Town.all { @places[Int(town)].economy.pass_day(town, @day, edit rng) }
  @welcome_travelers()
  stage = @player.travel_a_day(calendar.season(@day), edit rng)
  @gossip()
  stage
}
