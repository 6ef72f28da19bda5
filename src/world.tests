import ./economy { Fortune }
import ./game { guided_game_in }
import ./helpers/games { wander }
import ./journey { Route }
import ./market { Stall }
import ./masters { gao_to_timbuktu }
import ./news { Word }
import ./wares { Ware }

fn new_world(seed: Int) -> World {
  World.new(seed, Merchant { caravan: Caravan.new(1_000_000, 4), position: :in_town(:taoudenni) })
}

// Returns the days that the quickest way between each two towns takes.
fn distances() -> Map<(Town, Town), Int> {
  var days = Map<(Town, Town), Int>()
  for from in Town.all {
    for to in Town.all {
      days[(from, to)] = if from == to { 0 } else { 1000 }
    }

    for road in from.roads() { days[(from, road.to)] = road.days }
  }

  for via in Town.all {
    for from in Town.all {
      for to in Town.all {
        days[(from, to)] = min(days[(from, to)], days[(from, via)] + days[(via, to)])
      }
    }
  }

  days
}

fn merchants(world: World) -> List<Merchant> {
  world.rivals.map(rival => rival.merchant) + [world.player]
}

test "the distances that the claims use are those of the quickest ways" {
  for (from, to), days in distances() { expect atlas.distance(from, to) == days }
  expect atlas.distance(:taoudenni, :kano) == 9 + 5 + 12
}

test "all news was once true, and has had time to arrive" {
  var game = guided_game_in(new_world(each(1, 2, 3))), rng = random.new(4)
  var history = List<[Place; 12]>()
  days = distances()
  for _ in 0..400 {
    wander(edit game, edit rng)
    history.push(game.world.places)
    game.pass_day()
    world = game.world

    var listeners = Town.all.map(town => (town, world.place(town).news))
    for trader in merchants(world) {
      listeners.push(match trader.position {
        :in_town(town) => (town, trader.news)
        :on_road(trip) => (trip.route.road.from, trader.news)
      })
    }

    for (here, heard) in listeners {
      for town in Town.all {
        report = heard.about(town) else continue
        expect report.day + days[(town, here)] <= world.day
        expect report.economy == history[report.day][Int(town)].economy
      }

      for name in rivals.Name.all {
        seen = heard.rival_departure(name) else continue
        expect seen.day + days[(seen.road.from, here)] <= world.day
      }
    }
  }
}

test "word of every town reaches every other within four months" {
  var world = new_world(5)
  for _ in 0..300 { _ = world.pass_day() }
  for here in Town.all {
    for town in Town.all {
      expect world.place(here).news.about(town) is some(report) and report.day >= 180
    }
  }
}

test "a merchant hears nothing on the road, and brings their own news to town" {
  var game = guided_game_in(new_world(6)), rng = random.new(7)
  wander(edit game, edit rng)
  var world = copy game.world
  _ = world.pass_day()
  at_departure = world.player.news
  while world.player.town() is none {
    expect world.player.news == at_departure
    world.travelers.clear()
    _ = world.pass_day()
  }

  town = world.player.town() else panic("the player has arrived")
  expect world.place(town).news.about(:taoudenni)?.day == 0
}

// Returns whether a merchant is in this town or on one of its roads.
fn is_near(merchant: Merchant, town: Town) -> Bool {
  match merchant.position {
    :in_town(here) => here == town
    :on_road(trip) => trip.route.road.from == town or trip.route.road.to == town
  }
}

// Returns a twin of this world that looks the same from `here`. Every other town has been emptied,
// has had a turn of fortune and has lost its news, its steward has the opposite order, and the
// rivals and masters who aren't near have been ruined.
pub fn changed_beyond(here: Town, world: World) -> World {
  var twin = copy world
  for town in Town.all {
    if town == here { continue }
    edit place = twin.place(town)
    for ware in Ware.all {
      place.economy.market.stall(ware) = Stall { stock: 0, need: 1 }
    }

    place.economy.fortune = if place.economy.fortune is none {
      Fortune { turn: :dearth, ware: :salt, last_day: world.day + 9 }
    } else {
      none
    }

    (place.news, place.last_sale) = (News.new(), none)
    place.steward.toggle_hold()
  }

  elsewhere: Town = if here is :bilma { :walata } else { :bilma }
  for edit rival in twin.rivals {
    if is_near(rival.merchant, here) { continue }
    rival.merchant = Merchant { caravan: Caravan.new(0, 1), position: :in_town(elsewhere) }
  }

  for edit master in twin.masters {
    if is_near(master.merchant, here) { continue }
    camels = master.merchant.caravan.count(:camels)
    far_end = if master.home == here { master.away } else { master.home }
    master.merchant = Merchant { caravan: Caravan.new(0, camels), position: :in_town(far_end) }
  }

  twin.travelers.retain(traveler => traveler.to == here and traveler.arrival <= world.day + 1)
  twin
}

test "no rival's choice depends on how distant towns and merchants really stand" {
  var world = new_world(each(8..12)), departures = Map<rivals.Name, Int>()
  for _ in 0..300 {
    before = copy world
    _ = world.pass_day()
    for at, rival in before.rivals {
      town = rival.merchant.town() else continue
      var twin = changed_beyond(town, before)
      _ = twin.pass_day()
      expect twin.rivals[at].merchant.position == world.rivals[at].merchant.position
      expect twin.rivals[at] == world.rivals[at]
      if world.rivals[at].merchant.town() is none { departures.increment(rival.name) }
    }
  }

  expect rivals.Name.all.all(name => (departures.get(name) else 0) > 15)
}

fn expect_a_days_use(morning: Caravan, night: Caravan) {
  camels = morning.count(:camels)
  expect night.count(:camels) == camels
  for ware in [Ware.water, :fodder] { expect night.count(ware) == morning.count(ware) - camels }
}

test "a rival's camels eat and drink on the last day of a road" {
  var world = new_world(1), rng = random.new(1)
  edit musa = world.rivals[Int(rivals.Name.musa)].merchant
  musa.caravan.add(:water, 300)
  musa.caravan.add(:fodder, 300)
  musa.depart(Route { road: Town.taoudenni.roads()[0], has_guide: true })
  while musa.position is :on_road(trip) and trip.covered < trip.route.road.days - 1 {
    _ = musa.travel_a_day(:cool, edit rng)
  }

  for ware in [Ware.water, :fodder] { musa.caravan.lose(ware, musa.caravan.count(ware) - 30) }
  _ = world.pass_day()
  arrived = world.rivals[Int(rivals.Name.musa)].merchant
  expect arrived.town() == :timbuktu
  expect [Ware.camels, :water, :fodder].all(ware => arrived.caravan.count(ware) == 15)
}

test "for ten years the rivals keep trading, by the roads' own days, and lose no camel" {
  var world = new_world(each(9, 10)), departures = Map<rivals.Name, (Day, Route)>()
  for _ in 0..3600 {
    before = copy world.rivals
    _ = world.pass_day()
    for at, rival in world.rivals {
      match (before[at].merchant.position, rival.merchant.position) {
        (:in_town(town), :on_road(trip)) => {
          expect town.roads().has(trip.route.road)
          expect trip.route.outlook(rival.merchant.caravan) == :enough
          departures[rival.name] = (world.day, trip.route)
        }
        (:on_road(_), :in_town(town)) => {
          (left, route) = departures[rival.name]
          expect town == route.road.to and route.road.days <= world.day - left <= route.longest()
          expect_a_days_use(before[at].merchant.caravan, rival.merchant.caravan)
        }
        (:on_road(_), :on_road(_)) =>
          expect_a_days_use(before[at].merchant.caravan, rival.merchant.caravan)
        (:in_town(_), :in_town(_)) => expect world.day < rival.ready + 30
      }
    }
  }

  expect world.rivals.all(rival => rival.merchant.caravan.purse > 100_000)
}

test "no two towns, merchants or days share their luck" {
  var sources: List<Source> = [:travelers, :player], draws = Set<Int>()
  for town in Town.all { sources.push(:town(town)) }
  for name in rivals.Name.all { sources.push(:rival(name)) }
  for town in Town.all { sources.push(:master(town)) }
  for day in 0..3 {
    for source in sources {
      var rng = luck(1, day, source)
      draws.add(rng.below(1 << 62))
    }
  }

  expect draws.size == 3 * sources.size
}

// Returns a world with a master from every town. Some have floats that will leave them waiting.
fn world_with_masters(seed: Int) -> World {
  var world = new_world(seed), rng = random.new(seed)
  for town in Town.all {
    road = rng.choice(town.roads()) else panic("there are roads")
    caravan = Caravan.new(1000 * rng.between(1, 90), rng.between(1, 12))
    world.masters.push(Master.new(road, caravan, News.new(), 0))
  }

  world
}

test "for three years masters keep to their roads, cross as anyone does, and lose no camel" {
  var world = world_with_masters(each(1, 2)), left_on = Map<Town, Day>(), delays = 0, raids = 0
  for _ in 0..1080 {
    before = copy world.masters
    _ = world.pass_day()
    for at, master in world.masters {
      (was, now) = (before[at].merchant, master.merchant)
      expect now.caravan.count(:camels) == was.caravan.count(:camels)
      match (was.position, now.position) {
        (:in_town(town), :on_road(trip)) => {
          expect town.roads().has(trip.route.road) and trip.route.has_guide
          expect [town, trip.route.road.to].has(master.home)
            and [town, trip.route.road.to].has(master.away)
          expect trip.route.outlook(now.caravan) == :enough and world.day >= master.ready
          left_on[master.home] = world.day
        }
        (:on_road(trip), :in_town(town)) => {
          days = world.day - left_on[master.home]
          expect town == trip.route.road.to and trip.route.road.days <= days <= trip.route.longest()
          expect wares.goods.all(ware => now.caravan.count(ware) == 0)
          expect town != master.home or now.caravan.purse <= master.float
          expect_a_days_use(was.caravan, now.caravan)
          delays += days - trip.route.road.days
        }
        (:on_road(_), :on_road(_)) => {
          expect_a_days_use(was.caravan, now.caravan)
          if wares.goods.any(ware => now.caravan.count(ware) < was.caravan.count(ware)) {
            raids += 1
          }
        }
        (:in_town(_), :in_town(_)) => expect now.caravan == was.caravan
      }
    }
  }

  expect delays > 20 and raids > 5
  expect Town.all.sum(town => world.place(town).steward.takings) > 0
}

test "all word of masters was once true, and has had time to arrive" {
  var world = world_with_masters(each(3, 4)), truth = Map<(Town, Day), Word>()
  days = distances()
  for _ in 0..200 {
    _ = world.pass_day()
    for master in world.masters {
      town = master.merchant.within_earshot() else continue
      truth[(master.home, world.day)] = master.word(town, world.place(town).steward, world.day)
    }

    for here in Town.all {
      for home in Town.all {
        word = world.place(here).news.master_word(home) else continue
        expect word.day + days[(word.road.from, here)] <= world.day
        expect word == truth[(home, word.day)] and word.activity != :resting
      }
    }
  }

  expect Town.all.all(home => world.player.news.master_word(home) is not none)
}

test "no master's move depends on how distant towns, stewards and merchants really stand" {
  var world = world_with_masters(each(5, 6)), departures = 0
  for _ in 0..150 {
    before = copy world
    _ = world.pass_day()
    for at, master in before.masters {
      town = master.merchant.town() else continue
      if world.masters[at].merchant.town() is none { departures += 1 } else { continue }
      var twin = changed_beyond(town, before)
      _ = twin.pass_day()
      expect twin.masters[at] == world.masters[at]
    }
  }

  expect departures > 50
}

test "nothing that's done in one town reaches a master or another town sooner than a traveler" {
  var world = world_with_masters(7)
  for _ in 0..60 { _ = world.pass_day() }

  // The player orders a hold, empties the wells, and takes back the caravans that are there.
  here = each(Town.all)
  var twin = copy world
  twin.place(here).steward.toggle_hold()
  twin.place(here).economy.market.stall(:water).stock = 0
  twin.masters.retain(master => master.merchant.town() != here)

  for days in 1..=30 {
    _ = world.pass_day()
    _ = twin.pass_day()
    for town in Town.all {
      if days >= atlas.distance(here, town) { continue }
      expect twin.place(town) == world.place(town)
      for master in world.masters {
        if master.merchant.within_earshot() == town { expect twin.masters.has(master) }
      }
    }
  }
}

test "masters buy after the rivals, and in the order of the list" {
  // They've heard nothing, so they buy only supplies, whose price rises with each buyer.
  master = Master.new(gao_to_timbuktu, Caravan.new(20_000, 20), News.new(), 0)
  var world = new_world(1), alone = new_world(1)
  world.masters = [master, Master { ..master, home: :timbuktu, away: :gao }]
  world.rivals[0].merchant.position = :in_town(:gao)
  alone.masters = [master]
  _ = world.pass_day()
  _ = alone.pass_day()

  (first, second) = (world.masters[0].merchant.caravan, world.masters[1].merchant.caravan)
  expect world.rivals[0].merchant.town() is none and first.load == second.load
  expect alone.masters[0].merchant.caravan.purse > first.purse > second.purse
}

// Passes a day on which only the masters act, so that they find the markets as a test left them.
pub fn pass_day_for_masters(edit world: World) {
  world.day += 1
  world.move_masters()
  world.gossip()
}

// Works out what a rival's or a master's day should leave in his purse, before any wage or handing
// over. Whatever the road didn't do to his load, he traded, a unit at a time at the posted price.
fn World.reckon(edit self, source: Source, morning: Merchant, night: Merchant) -> Int {
  var trader = copy morning, rng = luck(@seed, @day, source), purse: Int = morning.caravan.purse
  _ = trader.travel_a_day(calendar.season(@day), edit rng)
  town = trader.town() else return purse
  for ware in Ware.all {
    edit stall = @place(town).economy.market.stall(ware)
    bought = night.caravan.count(ware) - trader.caravan.count(ware)
    for _ in 0..bought.abs() {
      purse += if bought < 0 { stall.bid(ware) } else { -(stall.ask(ware) else panic("sold out")) }
      stall.stock -= bought.sign()
    }
  }

  purse - fee_on_leaving(morning, night)
}

fn fee_on_leaving(morning: Merchant, night: Merchant) -> Int {
  if morning.town() is not none and night.position is :on_road(trip) { trip.route.fee() } else { 0 }
}

// Checks each rival's and master's purse and each market against a day's books, which are kept
// apart from the game's trading code. Returns what was handed over in each town.
pub fn audit(morning: World, night: World) -> [Int; 12] {
  var books = copy morning, handed_over = [0; 12]
  books.day += 1
  books.work_towns()
  for at, rival in morning.rivals {
    now = night.rivals[at].merchant
    expect now.caravan.purse == books.reckon(:rival(rival.name), rival.merchant, now)
  }

  for at, master in morning.masters {
    (was, now) = (master.merchant, night.masters[at].merchant)
    purse = books.reckon(:master(master.home), was, now) - fee_on_leaving(was, now)
    has_come_home = was.town() is none and now.town() == master.home
    surplus = if has_come_home { max(purse - master.float, 0) } else { 0 }
    expect now.caravan.purse == purse - surplus
    handed_over[Int(master.home)] += surplus
  }

  for town in Town.all {
    expect night.place(town).economy == books.place(town).economy
  }

  handed_over
}
