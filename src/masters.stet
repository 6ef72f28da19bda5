// The masters whom the player hires, each to lead a caravan to and fro on one road.
import bytes { Bytes }
import ./atlas { Road, Town, is_no_shortcut }
import ./calendar { Day }
import ./caravan { Caravan, market_worth }
import ./journey { Route }
import ./market { Market, payment }
import ./merchant { Merchant, guide_fee }
import ./news { News, Word }
import ./steward { Steward }
import ./trading { days_of_rest, load_goods, main_cargo, sell_goods }
import ./wares { Cowries, Ware }

// A float is a whole number of these.
pub const float_step = 1000

// `home` is the town of his branch, and `away` the other end of his road. He stays in town until
// `ready`. `first_ready` is what that was when his latest stay began, before any hold put it off.
pub data Master {
  home: Town,
  away: Town,
  float: Cowries,
  fitted_out: Day,
  merchant: Merchant,
  ready: Day,
  first_ready: Day,
}

pub Master is Bytes {
  version = 2

  // If a hold has moved `ready`, the player was there to order it, and has no word from before.
  fn upgrade(take old: MasterV1) -> Master {
    MasterV1 { home, away, float, fitted_out, merchant: trader, ready } = take old
    Master { home, away, float, fitted_out, merchant: trader, ready, first_ready: ready }
  }
}

// This is a master as he was saved before the journal told of stuck caravans.
data MasterV1 {
  home: Town,
  away: Town,
  float: Cowries,
  fitted_out: Day,
  merchant: Merchant,
  ready: Day,
}

pub MasterV1 is Bytes

// The caravan's purse is his float.
pub fn Master.new(road: Road, caravan: Caravan, heard: News, today: Day) -> Master {
  Master {
    home: road.from,
    away: road.to,
    float: caravan.purse,
    fitted_out: today,
    merchant: Merchant { caravan, position: :in_town(road.from), news: heard },
    ready: today + 1,
    first_ready: today + 1,
  }
}

// On the road, he has supplies for every day that the worst of luck could still bring.
pub spec fn Master.is_provided(self) -> Bool {
  :on_road(trip) = @merchant.position else return true
  caravan = @merchant.caravan
  needed = (trip.route.longest() - trip.covered - trip.delayed) * caravan.count(:camels)
  trip.covered < trip.route.road.days
    and trip.route.road.days + trip.delayed <= trip.route.longest()
    and caravan.count(:water) >= needed
    and caravan.count(:fodder) >= needed
}

// A master who was provided for still is, and has just the camels that he had.
pub spec fn has_kept_his_camels(was: Master, now: Master) -> Bool {
  if was.is_provided() {
    now.is_provided() and now.merchant.caravan.count(:camels) == was.merchant.caravan.count(:camels)
  }
}

// Returns his way from one end of his road to the other.
fn Master.route_from(self, town: Town) -> Route {
  claim result.road.from == town and is_no_shortcut(result.road) and result.has_guide
  claim result.road.to == if town == @home { @away } else { @home }

  other_end = if town == @home { @away } else { @home }
  road = town.roads().first_where(each => each.to == other_end) else panic("he keeps to his road")
  Route { road, has_guide: true }
}

// `steward` is that of the town where he is, so an order can't reach him anywhere else.
fn Master.is_held(self, town: Town, steward: Steward) -> Bool {
  town == @home and steward.is_holding
}

// Returns what someone in `town` sees of him, when he's there or has left it today.
pub fn Master.word(self, town: Town, steward: Steward, today: Day) -> Word {
  claim result.day == today and result.road.from == town and result.purse == @merchant.caravan.purse
  claim (result.activity is :waiting)
    == (@merchant.town() is not none
      and today >= @ready
      and not (town == @home and steward.is_holding))

  activity: news.Activity = if @merchant.town() is none {
    :leaving
  } else if @is_held(town, steward) {
    :held
  } else if today < @ready {
    :resting
  } else {
    :waiting
  }

  Word {
    day: today,
    road: @route_from(town).road,
    activity,
    cargo: main_cargo(@merchant.caravan),
    purse: @merchant.caravan.purse,
    first_ready: @first_ready,
  }
}

// Wares have only changed hands with the town, at no gain on the spot, and he's paid `outlay` too.
spec fn has_dealt_fairly(
  was: Caravan,
  market_was: Market,
  now: Caravan,
  market: Market,
  outlay: Int,
) -> Bool {
  now.purse + outlay - was.purse <= market_worth(market) - market_worth(market_was)
    and every ware: Ware {
      now.count(ware) + market.stall(ware).stock == was.count(ware) + market_was.stall(ware).stock
    }
}

// Sells all of his goods, and hands over if he's home.
pub fn Master.arrive(edit self, town: Town, edit market: Market, edit steward: Steward, day: Day) {
  // What he hands over has come out of his purse, after a sale by the usual rules.
  claim has_dealt_fairly(
    old @merchant.caravan,
    old market,
    @merchant.caravan,
    market,
    steward.takings - old steward.takings,
  )
  claim @merchant.caravan.purse + steward.takings
    == old @merchant.caravan.purse + old steward.takings + payment(old market, market)
  claim every ware in [Ware.water, :fodder, :camels] {
    @merchant.caravan.count(ware) == (old @merchant.caravan).count(ware)
  }

  claim if town == @home { @merchant.caravan.purse <= @float } else { steward == old steward }

  sell_goods(edit @merchant.caravan, edit market)
  if town == @home { steward.receive(edit @merchant.caravan, @float) }
  @ready = day + days_of_rest
  @first_ready = @ready
}

// Pays, loads and leaves, or else changes nothing.
fn Master.try_to_leave(edit self, town: Town, edit market: Market) {
  require @merchant.town() == some(town)

  claim has_kept_his_camels(old self, self)
  claim @merchant.caravan.purse
    == old @merchant.caravan.purse
      + payment(old market, market)
      - 2 * guide_fee(old @merchant, @merchant)
  claim if @merchant.position is :on_road(trip) {
    trip.route.has_guide
      and trip.route.outlook(@merchant.caravan) is :enough
      and has_dealt_fairly(
        old @merchant.caravan,
        old market,
        @merchant.caravan,
        market,
        2 * trip.route.fee(),
      )
  } else {
    self == old self and market == old market
  }

  route = @route_from(town)
  var trader = copy @merchant, here = copy market
  {
    trader.depart(route)
    trader.caravan.pay(route.fee())  // His wage is the same as the guide's fee.
    route.provision(edit trader.caravan, edit here)
  } catch _ {
    return
  }

  prove every ware in wares.supplies {
    trader.caravan.count(ware) >= route.longest() * trader.caravan.count(:camels)
  }

  _ = load_goods(edit trader.caravan, edit here, trader.news, route.road.to)
  (@merchant, market) = (trader, here)
}

// Returns the word that spreads of his day, which is none if he only rested.
pub fn Master.spend_day_in(
  edit self,
  town: Town,
  edit market: Market,
  steward: Steward,
  day: Day,
) -> Word? {
  require @merchant.town() == some(town)

  if @is_held(town, steward) {
    @ready = max(@ready, day + 1)
  } else if day < @ready {
    return none
  } else {
    @try_to_leave(town, edit market)
  }

  @word(town, steward, day)
}
