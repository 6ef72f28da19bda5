import ./caravan { Caravan }
import ./journey { Route }

fn new_world(seed: Int) -> World {
  World.new(seed, Merchant { caravan: Caravan.new(1_000_000, 4), position: :in_town(:taoudenni) })
}

// Returns the days that the quickest way between each two towns takes.
fn distances() -> Map<(Town, Town), Int> {
  var days = Map<(Town, Town), Int>()
  for from in Town.all {
    for to in Town.all {
      days[(from, to)] = if from == to { 0 } else { 1000 }
    }

    for road in from.roads() { days[(from, road.to)] = road.days }
  }

  for via in Town.all {
    for from in Town.all {
      for to in Town.all {
        days[(from, to)] = min(days[(from, to)], days[(from, via)] + days[(via, to)])
      }
    }
  }

  days
}

// Sends the player down any road, if they're in a town.
fn wander(edit world: World, edit rng: Rng) {
  town = world.player.town() else return
  route = Route { road: rng.choice(town.roads()) else panic("there are roads"), has_guide: true }
  route.provision(edit world.player.caravan, edit world.places[Int(town)].economy.market)
  world.player.depart(route)
}

fn merchants(world: World) -> List<Merchant> { [world.player] }

test "all news was once true, and has had time to arrive" {
  var world = new_world(each(1, 2, 3)), rng = random.new(4), history = List<[Place; 12]>()
  days = distances()
  for _ in 0..400 {
    wander(edit world, edit rng)
    history.push(world.places)
    _ = world.pass_day()

    var listeners = Town.all.map(town => (town, world.place(town).news))
    for trader in merchants(world) {
      listeners.push(match trader.position {
        :in_town(town) => (town, trader.news)
        :on_road(trip) => (trip.route.road.from, trader.news)
      })
    }

    for (here, heard) in listeners {
      for town in Town.all {
        report = heard.about(town) else continue
        expect report.day + days[(town, here)] <= world.day
        expect report.economy == history[report.day][Int(town)].economy
      }
    }
  }
}

test "word of every town reaches every other within four months" {
  var world = new_world(5)
  for _ in 0..300 { _ = world.pass_day() }
  for here in Town.all {
    for town in Town.all {
      expect world.place(here).news.about(town) is some(report) and report.day >= 180
    }
  }
}

test "a merchant hears nothing on the road, and brings their own news to town" {
  var world = new_world(6), rng = random.new(7)
  wander(edit world, edit rng)
  _ = world.pass_day()
  at_departure = world.player.news
  while world.player.town() is none {
    expect world.player.news == at_departure
    world.travelers.clear()
    _ = world.pass_day()
  }

  town = world.player.town() else panic("the player has arrived")
  expect world.place(town).news.about(:taoudenni)?.day == 0
}
