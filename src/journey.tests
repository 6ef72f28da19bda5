import ./market { Stall }

// This takes 9 days, and at worst 11 with a guide or 14 without.
const to_timbuktu = Road { from: :taoudenni, to: :timbuktu, days: 9, danger: :wild }
const guided = Route { road: to_timbuktu, has_guide: true }
const unguided = Route { road: to_timbuktu, has_guide: false }

fn four_camels(water: Int, fodder: Int) -> Caravan {
  var caravan = Caravan.new(1000, 4)
  caravan.add(:water, water)
  caravan.add(:fodder, fodder)
  caravan
}

test "the warning turns on the last skin or bundle" {
  expect guided.outlook(four_camels(35, 60)) == :short
  expect guided.outlook(four_camels(60, 35)) == :short
  expect guided.outlook(four_camels(36, 36)) == :tight
  expect guided.outlook(four_camels(44, 43)) == :tight
  expect guided.outlook(four_camels(44, 44)) == :enough
  expect unguided.outlook(four_camels(55, 56)) == :tight
  expect unguided.outlook(four_camels(56, 56)) == :enough
  expect guided.outlook(Caravan.new(0, 0)) == :short
}

test "a guide is paid on departure, and nobody leaves without the fee or a camel" {
  var caravan = four_camels(0, 0), walker = Caravan.new(5000, 0)
  _ = set_out(edit caravan, guided)
  expect caravan.purse == 190
  expect set_out(edit caravan, guided) fails :too_poor
  _ = set_out(edit caravan, unguided)
  expect caravan.purse == 190
  expect set_out(edit walker, unguided) fails :no_camels
}

test "endless storms use up just the supplies that were called enough" {
  var caravan = four_camels(44, 44), journey = set_out(edit caravan, guided)
  while not journey.has_arrived() {
    expect journey.pass_day(edit caravan, :sandstorm).camels_lost == 0
  }

  expect journey.delayed == 2 and caravan.load == Caravan.new(0, 4).load
}

test "a thirsty day kills a camel, and what it carried is left behind" {
  var caravan = four_camels(0, 10), journey = set_out(edit caravan, unguided)
  caravan.add(:salt, 20)
  caravan.add(:cloth, 9)
  expect journey.pass_day(edit caravan, :fair).camels_lost == 1
  expect (caravan.count(:camels), caravan.count(:salt), caravan.count(:cloth)) == (3, 13, 9)
}

test "raiders take a quarter of the goods" {
  var caravan = four_camels(8, 8), journey = set_out(edit caravan, unguided)
  caravan.add(:salt, 20)
  expect journey.pass_day(edit caravan, :raiders).luck == :raiders
  expect (caravan.count(:salt), caravan.count(:water), journey.covered) == (15, 4, 1)
}

test "a guide never strays, and meets fewer raiders" {
  var rng = random.new(1), with_guide = List<Luck>(), alone = List<Luck>()
  for _ in 0..5000 {
    with_guide.push(guided.draw_luck(:cool, edit rng))
    alone.push(unguided.draw_luck(:cool, edit rng))
  }

  expect not with_guide.has(:astray) and alone.has(:astray)
  expect 2 * with_guide.count(luck => luck is :raiders) < alone.count(luck => luck is :raiders)
}

test "provisioning buys just enough, or as many whole days as fit" {
  var market = Market { stalls: [Stall { stock: 9000, need: 1000 }; 7] }
  var light = four_camels(50, 0), heavy = four_camels(0, 0)
  guided.provision(edit light, edit market)
  expect (light.count(:water), light.count(:fodder)) == (50, 44)

  heavy.add(:salt, 22)
  expect guided.provision(edit heavy, edit market) fails :overloaded
  expect supply_days(heavy) == 7

  var walker = Caravan.new(1000, 0)
  expect guided.provision(edit walker, edit market) fails :no_camels
}

test "the warning is honest on every road" (
  water: u8,
  fodder: u8,
  has_guide: Bool,
  luck: List<Luck>,
) {
  start = four_camels(water % 100, fodder % 100)
  for road in atlas.roads {
    route = Route { road, has_guide }
    var caravan = copy start, journey = Journey { route }, days = 0, has_run_short = false
    while not journey.has_arrived() {
      stage = journey.pass_day(edit caravan, luck.get(days) else :fair)
      if stage.camels_lost > 0 { has_run_short = true }
      days += 1
    }

    expect road.days <= days <= route.longest()
    expect match route.outlook(start) {
      :enough => not has_run_short and caravan.count(:camels) == 4
      :tight => has_run_short == (days > supply_days(start))
      :short => has_run_short
    }
  }
}
