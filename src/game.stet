// One player's game: the world, and what they can do in it.
import ./atlas { Town }
import ./calendar { Day }
import ./caravan { Caravan, Trade }
import ./market { Market }
import ./merchant { Merchant }
import ./wares { Count }
import ./world { World }

// The world runs for a year first, so that prices have settled and the news is as old as usual.
pub const first_day = calendar.days_per_year

const starting_purse = 4000
const starting_camels = 4
const starting_salt = 17

pub type Game { pub readonly world: World }

pub fn Game.new(seed: Int) -> Game {
  var caravan = Caravan.new(starting_purse, starting_camels)
  caravan.add(:salt, starting_salt) catch _ { panic("the first load fits") }

  var world = World.new(seed, Merchant { caravan, position: :in_town(:taoudenni) })
  for _ in 0..first_day { _ = world.pass_day() }
  Game { world }
}

pub fn Game.day(self) -> Day { @world.day }

pub fn Game.caravan(self) -> Caravan { @world.player.caravan }

// Returns none on the road.
pub fn Game.town(self) -> Town? { @world.player.town() }

// This is for what can only be done in a town.
pub fn Game.here(self) -> Town { @town() else panic("the player is on the road") }

pub fn Game.market(self) -> Market { @world.place(@here()).economy.market }

// Returns how many of the trades went through.
pub fn Game.trade(edit self, trade: Trade, limit: Count) -> Count {
  town = @here()
  @world.player.caravan.trade_up_to(edit @world.places[Int(town)].economy.market, trade, limit)
}
