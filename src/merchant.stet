// Someone who leads a caravan, whether that's the player or a rival.
import random { Rng }
import ./atlas { Town }
import ./calendar { Season }
import ./caravan { Caravan }
import ./journey { Journey, Route, Stage }
import ./news { News }

pub type Position = in_town(Town) | on_road(Journey)

pub data Merchant { caravan: Caravan, position: Position, news: News = News.new() }

// Returns none on the road.
pub fn Merchant.town(self) -> Town? {
  if @position is :in_town(town) { town } else { none }
}

// Returns the town that the merchant is in, or is going to.
pub spec fn Merchant.destination(self) -> Town {
  match @position {
    :in_town(town) => town
    :on_road(trip) => trip.route.road.to
  }
}

// Returns the town where the merchant can talk to people. That includes one that they've set out
// from today, so they leave knowing its closing prices.
pub fn Merchant.within_earshot(self) -> Town? {
  match @position {
    :in_town(town) => town
    :on_road(trip) => if trip.covered + trip.delayed == 0 { trip.route.road.from } else { none }
  }
}

pub fn Merchant.depart(edit self, route: Route) {
  require @town() == some(route.road.from)

  @position = :on_road(journey.set_out(edit @caravan, route))
}

// Returns none in a town, where the camels drink and graze for nothing.
pub fn Merchant.travel_a_day(edit self, season: Season, edit rng: Rng) -> Stage? {
  :on_road(begun) = @position else return none
  var trip = begun
  stage = trip.pass_day(edit @caravan, trip.route.draw_luck(season, edit rng))
  @position = if trip.has_arrived() { :in_town(trip.route.road.to) } else { :on_road(trip) }
  stage
}
