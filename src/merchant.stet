// Someone who leads a caravan, whether that's the player, a rival or a hired master.
import random { Rng }
import ./atlas { Town, is_no_shortcut }
import ./calendar { Season }
import ./caravan { Caravan }
import ./journey { Journey, Route, Stage, has_been_fed, is_a_day_on }
import ./news { News }

pub type Position = in_town(Town) | on_road(Journey)

pub data Merchant { caravan: Caravan, position: Position, news: News = News.new() }

// Returns none on the road.
pub fn Merchant.town(self) -> Town? {
  if @position is :in_town(town) { town } else { none }
}

// Returns the town that the merchant is in, or is going to.
pub spec fn Merchant.destination(self) -> Town {
  match @position {
    :in_town(town) => town
    :on_road(trip) => trip.route.road.to
  }
}

// Returns the town where the merchant can talk to people. That includes one that they've set out
// from today, so they leave knowing its closing prices.
pub fn Merchant.within_earshot(self) -> Town? {
  match @position {
    :in_town(town) => town
    :on_road(trip) => if trip.days_out() == 0 { trip.route.road.from } else { none }
  }
}

// On the road, a merchant knows only what could have reached the town that they left.
pub spec fn Merchant.knows_nothing_early(self, today: Int) -> Bool {
  match @position {
    :in_town(town) => @news.could_reach(town, today)
    :on_road(trip) => is_no_shortcut(trip.route.road)
      and @news.could_reach(trip.route.road.from, today - trip.covered)
  }
}

pub fn Merchant.depart(edit self, route: Route) {
  require @town() == some(route.road.from)
  proved require is_no_shortcut(route.road)

  claim succeeds == ((old @caravan).count(:camels) > 0 and route.fee() <= old @caravan.purse)
  claim if fails { self == old self }
  claim @news == old @news

  // They leave with the load that the warning was about, and with the whole road ahead.
  claim if succeeds {
    @caravan.load == old @caravan.load
      and @caravan.purse == old @caravan.purse - route.fee()
      and @position is :on_road(trip)
      and (trip.route, trip.covered, trip.delayed) == (route, 0, 0)
  }

  @position = :on_road(journey.set_out(edit @caravan, route))
}

// A day in a town uses nothing. A day on the road uses one day's supplies, and ends in a town only
// if it was the last of the road.
pub spec fn has_spent_a_day(was: Merchant, now: Merchant) -> Bool {
  :on_road(trip) =
    was.position else return now.position == was.position and now.caravan.load == was.caravan.load

  has_been_fed(was.caravan, now.caravan) and match now.position {
    :on_road(next) => is_a_day_on(trip, next) and next.covered < trip.route.road.days
    :in_town(town) => town == trip.route.road.to and trip.covered + 1 >= trip.route.road.days
  }
}

// The same for a rival or a master, who also trades and sets out in the course of a day.
pub spec fn has_kept_pace(was: Merchant, now: Merchant) -> Bool {
  match (was.position, now.position) {
    (:in_town(town), :in_town(next)) => next == town
    (:in_town(town), :on_road(trip)) => trip.route.road.from == town and trip.covered == 0
    (:on_road(_), _) => has_spent_a_day(was, now)
  }
}

// Returns what's due to a guide, which is nothing unless the merchant has just set out.
pub spec fn guide_fee(was: Merchant, now: Merchant) -> Int {
  if was.position is :in_town(_) and now.position is :on_road(trip) { trip.route.fee() } else { 0 }
}

// Returns none in a town, where the camels drink and graze for nothing.
pub fn Merchant.travel_a_day(edit self, season: Season, edit rng: Rng) -> Stage? {
  claim has_spent_a_day(old self, self) and @caravan.purse == old @caravan.purse
  claim (result is none) == (old @position is :in_town(_))
  claim @news == old @news

  :on_road(begun) = @position else return none
  var trip = begun
  stage = trip.pass_day(edit @caravan, trip.route.draw_luck(season, edit rng))
  @position = if trip.has_arrived() { :in_town(trip.route.road.to) } else { :on_road(trip) }
  stage
}
