// The journal's line about a hired caravan that can't leave a town.
import random
import ./atlas { Town, distance }
import ./calendar { Day }
import ./caravan { Caravan }
import ./debt
import ./game {
  Game, first_day, set_debt, tell_if_stuck, tell_of_stuck_caravans, world_of, write_line,
}
import ./helpers/games {
  await_master, bring_player_nearly_to_gao, change_distant_towns, first_master, game_with_master,
  game_with_poor_master, game_with_twelve, give, has_written, hire_everywhere, latest_word,
  leave_for, leave_takings, meddle, move_to, new_game, roam, route_to, stuck_in_gao,
}
import ./helpers/player { Player, lines_dated }
import ./house
import ./journal { Entry }
import ./masters { Master, grain_market }
import ./news { Word }
import ./saves { old_game_with_one_waiting, old_game_with_twelve, reopened }
import ./styles
import ./wares { Count, Cowries }
import ./world

const stuck_in_timbuktu = "Your Gao caravan is stuck in Timbuktu with 500."

fn Game.lines_today(self) -> List<Text> {
  @journal.entries.filter(entry => entry.day == @day()).map(entry => entry.text)
}

fn Game.stuck_lines_today(self) -> List<Text> {
  @lines_today().filter(line => line.contains("stuck"))
}

// Returns the lines about stuck caravans that these days bring.
fn Game.rest(edit self, days: Int) -> List<Text> {
  var lines = List<Text>()
  for _ in 0..days {
    @pass_day()
    lines += @stuck_lines_today()
  }

  lines
}

// Rests a day on which the masters find Gao with this much water, and 3,400 fodder.
fn Game.rest_with_water(edit self, stock: Count) -> List<Text> {
  edit stalls = world_of(edit self).place(:gao).economy.market
  stalls = grain_market(300, 130)
  stalls.stall(:water).stock = stock
  world.pass_day_for_masters(edit world_of(edit self))
  tell_of_stuck_caravans(edit self)
  @stuck_lines_today()
}

// The player is resting in this town, and the master has just reached Timbuktu, and has 500.
fn game_after_poor_sale(town: Town) -> Game {
  var game = game_with_master()
  move_to(edit game, town)
  await_master(edit game, :timbuktu)
  edit caravan = world_of(edit game).masters[0].merchant.caravan
  caravan.pay(caravan.purse - 500)
  expect calendar.short_date(game.day()) == "7 Nov" and not has_written(game, "stuck")
  game
}

// What really happened, as an onlooker would have it. A master's rest ends on `rested`.
data Stay { home: Town, town: Town, rested: Day, purse: Cowries }

fn stay_of(master: Master, rested: Day) -> Stay {
  town = master.merchant.town() else panic("he's in a town")
  Stay { home: master.home, town, rested, purse: master.merchant.caravan.purse }
}

test "a master who can't leave gets one line, however long he waits, even after quitting" {
  var game = game_with_poor_master()
  expect not has_written(game, "stuck") and game.rest(1) == [stuck_in_gao]
  expect game.journal.entries.last() == Entry { day: game.day(), text: stuck_in_gao, is_bad: true }
  expect calendar.short_date(game.day()) == "25 Oct" and game.rest(30).is_empty()

  // It's remembered even once the line has dropped out of the journal.
  while has_written(game, "stuck") { write_line(edit game, "Something else happens.") }
  game = reopened(game)
  expect game.rest(30).is_empty()
}

test "the branch's next caravan gets a line of its own, though it's just like the last" {
  var game = game_with_poor_master()
  expect game.rest(1) == [stuck_in_gao]
  _ = game.take_back(0)
  game.fit_out(route_to(game, :kano).road, 5, 1000)
  expect game.rest(1) == [stuck_in_gao] and calendar.short_date(game.day()) == "26 Oct"
}

test "a hold brings no line, and lifting it brings no second one" {
  var game = game_with_poor_master()
  game.toggle_hold()
  expect game.rest(7).is_empty()
  game.toggle_hold()
  expect game.rest(1) == [stuck_in_gao]
  days = each(0, 1, 5)
  game.toggle_hold()
  expect game.rest(days).is_empty()
  game.toggle_hold()
  expect game.rest(5).is_empty()
}

test "a master with just the fees and the supplies gets no line, and with a cowrie less he does" {
  var game = game_with_master(), poorer = game_with_master()
  world_of(edit game).masters[0].merchant.caravan = Caravan.new(1710, 5)
  world_of(edit poorer).masters[0].merchant.caravan = Caravan.new(1709, 5)
  expect game.rest_with_water(4000).is_empty() and first_master(game).merchant.town() is none
  expect poorer.rest_with_water(4000) == ["Your Gao caravan is stuck in Gao with 1,709."]
}

test "getting away brings no line, and being stuck in the same town again brings a new one" {
  var game = game_with_master()
  expect game.rest_with_water(29) == ["Your Gao caravan is stuck in Gao with 20,000."]
  expect game.rest_with_water(4000).is_empty() and first_master(game).merchant.town() is none
  while first_master(game).merchant.town() != :gao { expect game.rest(1).is_empty() }

  purse = first_master(game).merchant.caravan.purse
  expect game.rest_with_water(0).is_empty()
  expect game.rest_with_water(0) == ["Your Gao caravan is stuck in Gao with {purse.with_commas()}."]
}

test "a master isn't stuck until he has had his rest" {
  var game = game_after_poor_sale(:timbuktu)
  expect game.rest(1).is_empty() and game.rest(1) == [stuck_in_timbuktu]
}

test "one day's lines go in the order that the branches were opened" {
  var game = game_after_poor_sale(:timbuktu)
  give(edit game, house.price(1))
  game.found_branch()
  _ = game.trade(:sell(:salt), 70)
  expect game.rest(1).is_empty()
  game.fit_out(route_to(game, :taoudenni).road, 5, 1000)
  expect game.rest(1)
    == [stuck_in_timbuktu, "Your Timbuktu caravan is stuck in Timbuktu with 1,000."]
}

test "the line follows the day's rent and takings, and comes before the lenders" {
  var game = game_with_poor_master()
  leave_takings(edit game, 6500)
  set_debt(edit game, debt.warning_level - 1)
  bring_player_nearly_to_gao(edit game, 30_000)
  game.pass_day()
  expect game.lines_today().last_items(4) == [
    "Your steward hands you 60 in rent.",
    "Your steward hands you 6,500 in takings.",
    stuck_in_gao,
    "The lenders are losing patience, and will soon call in your debt.",
  ]
}

test "the line about a distant caravan comes with the first word that he's waiting" {
  var game = game_after_poor_sale(:gao)
  stuck_on = game.day() + 2
  while latest_word(game).activity != :waiting {
    expect not has_written(game, "stuck")
    game.pass_day()
  }

  age = game.day() - latest_word(game).day
  expect game.day() >= stuck_on + 5
  expect game.stuck_lines_today() == ["{age}d ago: Gao caravan stuck in Timbuktu with 500."]

  // Neither more word of him, nor finding him there, brings another.
  expect game.rest(30).is_empty()
  leave_for(edit game, :timbuktu)
  expect game.rest(30).is_empty() and game.town() == first_master(game).merchant.town()
}

test "a caravan that's already waiting in an older save gets its one line" {
  var game = old_game_with_one_waiting()
  expect game.rest(1) == [stuck_in_gao] and game.rest(30).is_empty()
}

test "an older save tells of each wait that's been heard of, and of later ones as word comes" {
  var game = old_game_with_twelve()
  expect game.rest(1) == [
    "28d ago: Taoudenni caravan stuck in Sijilmasa with 1,544.",
    "Your Timbuktu caravan is stuck in Timbuktu with 1,891.",
    "10d ago: Walata caravan stuck in Taoudenni with 1,713.",
    "28d ago: Ouadane caravan stuck in Sijilmasa with 4,729.",
    "23d ago: Tuat caravan stuck in Tuat with 3,493.",
    "40d ago: Ghadames caravan stuck in Ghat with 3,263.",
    "34d ago: Ghat caravan stuck in Ghadames with 2,859.",
    "39d ago: Agadez caravan stuck in Bilma with 1,633.",
    "26d ago: Kano caravan stuck in Agadez with 2,789.",
    "11d ago: Gao caravan stuck in Gao with 511.",
  ]

  // These four were already waiting there when the game was saved.
  expect game.rest(60).sorted() == [
    "20d ago: Kano caravan stuck in Kano with 43.",
    "25d ago: Sijilmasa caravan stuck in Sijilmasa with 17.",
    "32d ago: Ghat caravan stuck in Ghat with 3.",
    "37d ago: Ghadames caravan stuck in Ghadames with 18.",
  ]
}

test "a day's journal is the same when distant masters have lost everything" {
  var game = game_with_twelve(2), rng = random.new(2)
  for _ in 0..200 {
    roam(edit game, edit rng)
    if game.town() is none { continue }
    var honest = copy game, twin = copy game
    change_distant_towns(edit twin)
    expect twin.rest(1) == honest.rest(1) and twin.journal == honest.journal
  }
}

test "over two years, each wait that's heard of gets one line, and nothing else gets any" {
  seed = each(1..=4)
  var game = game_with_twelve(seed), rng = random.new(seed)
  var stays = Map.of(game.world.masters, master => (master.home, stay_of(master, first_day + 1)))
  var waits = Map<(Town, Day), Stay>(), told = List<Stay>()
  for _ in 0..2 * calendar.days_per_year {
    if meddle(edit game, edit rng) is some(hired) {
      stays[hired.home] = stay_of(hired, game.day() + 1)
    }

    were_on_road = game.world.masters.map(master => master.merchant.town() is none)
    roam(edit game, edit rng)

    var expected = List<Text>()
    for at, master in game.world.masters {
      home = master.home
      if master.merchant.town() is some(town) {
        if were_on_road[at] { stays[home] = stay_of(master, game.day() + 2) }
        is_held = town == home and game.world.place(home).steward.is_holding
        if not is_held and game.day() >= stays[home].rested {
          waits[(home, game.day())] = stays[home]
        }
      }

      heard = game.word_of(master) else panic("he's been seen")
      stay = waits.get((home, heard.day)) else continue
      if told.has(stay) { continue }
      expect heard.day + distance(stay.town, game.here()) <= game.day()
      told.push(stay)
      age = game.day() - heard.day
      subject = if age == 0 {
        "Your {home.title} caravan is"
      } else {
        "{age}d ago: {home.title} caravan"
      }

      expected.push("{subject} stuck in {stay.town.title} with {stay.purse.with_commas()}.")
    }

    expect game.stuck_lines_today() == expected
  }

  expect told.size > Town.all.size
}

test "a stuck caravan is bad news under the map, in the journal and on the road" {
  var player = Player(game_with_poor_master())
  expect not player.press("").contains("stuck")
  for keys in ["r", "j", "matp\r"] {
    expect player.shows(keys, stuck_in_gao, styles.caution)
    expect player.press("").contains("25 Oct  {stuck_in_gao}")
  }

  expect player.app.game.town() is none
}

test "the longest line about a stuck caravan fits the smallest screen" {
  var player = Player()
  give(edit player.app.game, house.price(0))
  player.app.game.found_branch()

  // No town has the water for this many.
  hire_everywhere(edit player.app.game, camels: 1000, float: 4_000_000_000)
  line = "Your Taoudenni caravan is stuck in Taoudenni with 4,000,000,000."
  expect player.shows("r", line, styles.caution) and player.shows("j", line, styles.caution)
}

test "the longest line about old word of a stuck caravan fits too" {
  var player = Player()
  tell_if_stuck(edit player.app.game, :taoudenni, Word {
    day: new_game.day() - 128,
    road: Town.sijilmasa.roads()[0],
    activity: :waiting,
    cargo: none,
    purse: 4_000_000_000,
  })

  line = "128d ago: Taoudenni caravan stuck in Sijilmasa with 4,000,000,000."
  expect player.shows("", line, styles.caution) and player.shows("j", line, styles.caution)
}

test "old word of a stuck caravan gives its age, which stays as it was written" {
  var player = Player(old_game_with_twelve())
  lines = lines_dated(player.press("rj"), "21 Aug")
  expect lines.size == 10
  expect lines.first_items(2) == [
    "28d ago: Taoudenni caravan stuck in Sijilmasa with 1,544.",
    "Your Timbuktu caravan is stuck in Timbuktu with 1,891.",
  ]
  expect lines.last_items(2) == [
    "26d ago: Kano caravan stuck in Agadez with 2,789.",
    "11d ago: Gao caravan stuck in Gao with 511.",
  ]
  expect lines_dated(player.press("r"), "21 Aug").last_items(2) == lines.last_items(2)
}

test "a line about a stuck caravan is true on its date, or else gives the age that k shows" {
  seed = each(1..=4)
  var player = Player(game_with_twelve(seed)), rng = random.new(seed), ages = Set<Text>()
  for _ in 0..360 {
    roam(edit player.app.game, edit rng)
    today = copy player.app.game
    for entry in today.journal.entries {
      if entry.day != today.day() or not entry.text.contains("stuck") { continue }
      master = today.world.masters.first_where(
        each => entry.text.contains("{each.home.title} caravan")
      ) else panic("the line names a caravan")
      player.app.open(:caravans)
      row = player.line_for("{master.home.title}-{master.away.title}")
      [_, _, age, _, town, ..] = row.words().list() else panic("the row has these columns")
      expect entry.text.contains("stuck in {town} ")
      if age == "today" {
        expect master.merchant.town() == today.here() and entry.text.starts_with("Your ")
      } else {
        expect entry.text.starts_with("{age} ago: ")
      }

      ages.add(age)
    }
  }

  expect ages.size > 3
}
