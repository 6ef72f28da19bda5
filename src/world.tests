import ./caravan { Caravan }
import ./journey { Route }
import ./wares

fn new_world(seed: Int) -> World {
  World.new(seed, Merchant { caravan: Caravan.new(1_000_000, 4), position: :in_town(:taoudenni) })
}

// Returns the days that the quickest way between each two towns takes.
fn distances() -> Map<(Town, Town), Int> {
  var days = Map<(Town, Town), Int>()
  for from in Town.all {
    for to in Town.all {
      days[(from, to)] = if from == to { 0 } else { 1000 }
    }

    for road in from.roads() { days[(from, road.to)] = road.days }
  }

  for via in Town.all {
    for from in Town.all {
      for to in Town.all {
        days[(from, to)] = min(days[(from, to)], days[(from, via)] + days[(via, to)])
      }
    }
  }

  days
}

// Sends the player down any road, if they're in a town.
fn wander(edit world: World, edit rng: Rng) {
  town = world.player.town() else return
  route = Route { road: rng.choice(town.roads()) else panic("there are roads"), has_guide: true }
  route.provision(edit world.player.caravan, edit world.places[Int(town)].economy.market)
  world.player.depart(route)
}

fn merchants(world: World) -> List<Merchant> {
  world.rivals.map(rival => rival.merchant) + [world.player]
}

test "all news was once true, and has had time to arrive" {
  var world = new_world(each(1, 2, 3)), rng = random.new(4), history = List<[Place; 12]>()
  days = distances()
  for _ in 0..400 {
    wander(edit world, edit rng)
    history.push(world.places)
    _ = world.pass_day()

    var listeners = Town.all.map(town => (town, world.place(town).news))
    for trader in merchants(world) {
      listeners.push(match trader.position {
        :in_town(town) => (town, trader.news)
        :on_road(trip) => (trip.route.road.from, trader.news)
      })
    }

    for (here, heard) in listeners {
      for town in Town.all {
        report = heard.about(town) else continue
        expect report.day + days[(town, here)] <= world.day
        expect report.economy == history[report.day][Int(town)].economy
      }

      for name in rivals.Name.all {
        seen = heard.sighting(name) else continue
        expect seen.day + days[(seen.road.from, here)] <= world.day
      }
    }
  }
}

test "word of every town reaches every other within four months" {
  var world = new_world(5)
  for _ in 0..300 { _ = world.pass_day() }
  for here in Town.all {
    for town in Town.all {
      expect world.place(here).news.about(town) is some(report) and report.day >= 180
    }
  }
}

test "a merchant hears nothing on the road, and brings their own news to town" {
  var world = new_world(6), rng = random.new(7)
  wander(edit world, edit rng)
  _ = world.pass_day()
  at_departure = world.player.news
  while world.player.town() is none {
    expect world.player.news == at_departure
    world.travelers.clear()
    _ = world.pass_day()
  }

  town = world.player.town() else panic("the player has arrived")
  expect world.place(town).news.about(:taoudenni)?.day == 0
}

test "a rival's choice doesn't depend on how distant towns really stand" {
  var world = new_world(8), departures = 0
  for _ in 0..300 {
    before = world.rivals[0].merchant.town()

    // In this twin, every other town has been emptied since the last travelers left it.
    var twin = copy world
    for town in Town.all {
      if before == some(town) { continue }
      for ware in wares.goods { twin.place(town).economy.market.stall(ware).stock = 0 }
    }

    _ = world.pass_day()
    _ = twin.pass_day()
    if before is not none and world.rivals[0].merchant.town() is none {
      departures += 1
      expect twin.rivals[0] == world.rivals[0]
    }
  }

  expect departures > 15
}

test "for ten years the rivals keep trading, by the roads' own days, and lose no camel" {
  var world = new_world(each(9, 10)), departures = Map<rivals.Name, (Day, Route)>()
  for _ in 0..3600 {
    before = copy world.rivals
    _ = world.pass_day()
    for at, rival in world.rivals {
      match (before[at].merchant.position, rival.merchant.position) {
        (:in_town(town), :on_road(trip)) => {
          expect town.roads().has(trip.route.road)
          expect trip.route.outlook(rival.merchant.caravan) == :enough
          departures[rival.name] = (world.day, trip.route)
        }
        (:on_road(_), :in_town(town)) => {
          (left, route) = departures[rival.name]
          expect town == route.road.to and route.road.days <= world.day - left <= route.longest()
        }
        (:on_road(_), :on_road(_)) => {
          camels = before[at].merchant.caravan.count(:camels)
          expect rival.merchant.caravan.count(:camels) == camels
          expect rival.merchant.caravan.count(:water)
            == before[at].merchant.caravan.count(:water) - camels
        }
        (:in_town(_), :in_town(_)) => expect world.day < rival.ready + 30
      }
    }
  }

  expect world.rivals.all(rival => rival.merchant.caravan.purse > 100_000)
}
