// The passing of days: towns, merchants, and the travelers who carry news between them.
import random { Rng }
import ./atlas { Town }
import ./calendar { Day }
import ./caravan { Caravan }
import ./economy { Economy }
import ./journey { Stage }
import ./market { payment }
import ./masters { Master, has_kept_his_camels }
import ./merchant { Merchant, guide_fee, has_kept_pace, has_spent_a_day }
import ./news { Cargo, News, Report }
import ./rivals { Rival }
import ./steward { Steward }

// A traveler sets out each way along a road about once in this many days.
const traveler_odds = 6

pub data Sale { seller: rivals.Name, cargo: Cargo, day: Day }

// `news` is the talk of the town, and `last_sale` is the latest that a rival made there.
// `steward` has something to do only if the player has a branch there.
pub data Place {
  economy: Economy,
  news: News = News.new(),
  last_sale: Sale? = none,
  steward: Steward = Steward.new(),
}

// A pilgrim or a courier, who carries the news but no cargo.
pub data Traveler { to: Town, arrival: Day, news: News }

pub data World {
  seed: Int,
  day: Day = 0,
  places: [Place; 12],
  travelers: List<Traveler> = [],
  rivals: [Rival; 7],
  player: Merchant,
  // These are in the order that their branches were opened.
  masters: List<Master> = [],
}

// **No news outruns the roads.** That covers the talk of each town, what each traveler will bring,
// and what each merchant knows.
pub spec fn World.is_news_on_time(self) -> Bool {
  is_talk_on_time(@places, @day)
    and are_travelers_on_time(@travelers)
    and @player.knows_nothing_early(@day)
    and every rival in @rivals { rival.merchant.knows_nothing_early(@day) }
    and every master in @masters { master.merchant.knows_nothing_early(@day) }
}

spec fn is_talk_on_time(places: [Place; 12], today: Int) -> Bool {
  every town: Town { places[Int(town)].news.could_reach(town, today) }
}

spec fn are_travelers_on_time(travelers: [Traveler]) -> Bool {
  every traveler in travelers { traveler.news.could_reach(traveler.to, traveler.arrival) }
}

pub spec fn World.are_masters_provided(self) -> Bool {
  every master in @masters { master.is_provided() }
}

// Each master has gone a day's journey at most, and lost no camel if he was provided for.
pub spec fn have_all_kept_on(was: [Master], now: [Master]) -> Bool {
  now.size == was.size and every at, master in now { has_kept_on(was[at], master) }
}

spec fn has_kept_on(was: Master, now: Master) -> Bool {
  has_kept_pace(was.merchant, now.merchant) and has_kept_his_camels(was, now)
}

// Nobody in a town or on a road has this report of `town`.
pub spec fn World.is_unheard(self, town: Town, report: Report) -> Bool {
  @player.news.about(town) != some(report)
    and is_unheard_in(@places, town, report)
    and every traveler in @travelers { traveler.news.about(town) != some(report) }
    and every rival in @rivals { rival.merchant.news.about(town) != some(report) }
    and every master in @masters { master.merchant.news.about(town) != some(report) }
}

spec fn is_unheard_in(places: [Place; 12], town: Town, report: Report) -> Bool {
  every place in places { place.news.about(town) != some(report) }
}

// Every report that anyone has now, someone had before.
pub spec fn invents_nothing(was: World, now: World) -> Bool {
  every town: Town {
    every report: Report {
      if was.is_unheard(town, report) { now.is_unheard(town, report) }
    }
  }
}

// The same, except for reports of how each town really stood on that day.
pub spec fn adds_only_the_truth(was: World, now: World) -> Bool {
  every town: Town {
    every report: Report {
      if was.is_unheard(town, report) and not now.is_unheard(town, report) {
        report.day == was.day and report.economy == was.place(town).economy
      }
    }
  }
}

pub fn World.new(seed: Int, player: Merchant) -> World {
  claim if player.knows_nothing_early(0) { result.is_news_on_time() }
  claim every town: Town {
    every report: Report {
      result.is_unheard(town, report) == (player.news.about(town) != some(report))
    }
  }

  var places = [Place { economy: Economy.new(:taoudenni) }; 12], traders = [Rival.new(:musa); 7]
  for town in Town.all { places[Int(town)].economy = Economy.new(town) }
  for name in rivals.Name.all { traders[Int(name)] = Rival.new(name) }
  World { seed, places, rivals: traders, player }
}

pub fn World.place(self, town: Town) -> edit Place { @places[Int(town)] }

// Each town and each merchant has its own luck. If they took turns at one generator, what happened
// in a distant town would shift the numbers that a rival or a master draws, and so sway them.
type Source = travelers | player | town(Town) | rival(rivals.Name) | master(home: Town)

const sources_per_day = 2 + Town.all.size + rivals.Name.all.size

// Luck comes from the seed and the date, so loading a game again doesn't change it.
fn luck(seed: Int, day: Day, source: Source) -> Rng {
  offset = match source {
    :travelers => 0
    :player => 1
    :town(town) => 2 + Int(town)
    :rival(name) => 2 + Town.all.size + Int(name)

    // Masters count down from -2, which leaves everyone else the luck that they had in older
    // versions. Stream -1 gives the next game's seed.
    :master(home) => return random.stream(seed, -2 - day * Town.all.size - Int(home))
  }

  random.stream(seed, day * sources_per_day + offset)
}

fn swap_news(edit merchant: Merchant, edit places: [Place; 12]) {
  claim merchant.position == old merchant.position and merchant.caravan == old merchant.caravan
  claim every today: Day {
    if is_talk_on_time(old places, today) and (old merchant).knows_nothing_early(today) {
      is_talk_on_time(places, today) and merchant.knows_nothing_early(today)
    }
  }

  claim every town: Town {
    every report: Report {
      if is_unheard_in(old places, town, report)
          and (old merchant).news.about(town) != some(report) {
        is_unheard_in(places, town, report) and merchant.news.about(town) != some(report)
      }
    }
  }

  here = merchant.within_earshot() else return
  edit talk = places[Int(here)].news
  talk.hear(merchant.news)
  merchant.news.hear(talk)
}

// The second round lets those who spoke first hear what the others brought.
fn World.gossip(edit self) {
  claim @player.position == old @player.position and @player.caravan == old @player.caravan
  claim every at, rival in @rivals {
    was = (old @rivals)[at].merchant
    rival.merchant.position == was.position and rival.merchant.caravan == was.caravan
  }

  claim @masters.size == (old @masters).size and every at, master in @masters {
    was = (old @masters)[at].merchant
    master.merchant.position == was.position and master.merchant.caravan == was.caravan
  }

  claim invents_nothing(old self, self)
  claim if (old self).is_news_on_time() { @is_news_on_time() }

  for _ in 0..2 {
    swap_news(edit @player, edit @places)
    for edit rival in @rivals { swap_news(edit rival.merchant, edit @places) }
    for edit master in @masters { swap_news(edit master.merchant, edit @places) }
  }
}

fn World.close_markets(edit self) {
  claim adds_only_the_truth(old self, self)
  claim if is_talk_on_time(old @places, @day) { is_talk_on_time(@places, @day) }

  for town in Town.all {
    edit place = @places[Int(town)]
    place.news.record_report(town, Report { day: @day, economy: place.economy })
  }
}

fn World.send_travelers(edit self) {
  claim invents_nothing(old self, self)
  spec is_on_time = is_talk_on_time(old @places, old @day) and are_travelers_on_time(old @travelers)
  claim if is_on_time { are_travelers_on_time(@travelers) }

  var rng = luck(@seed, @day, :travelers)
  for town in Town.all {
    invariant if is_on_time { are_travelers_on_time(@travelers) }

    for road in town.roads() {
      if rng.below(traveler_odds) > 0 { continue }
      arrival = @day + road.days + rng.below(3)
      @travelers.push(Traveler { to: road.to, arrival, news: @place(town).news })
    }
  }
}

fn World.welcome_travelers(edit self) {
  claim invents_nothing(old self, self)
  claim if is_talk_on_time(old @places, @day) and are_travelers_on_time(old @travelers) {
    is_talk_on_time(@places, @day) and are_travelers_on_time(@travelers)
  }

  for traveler in @travelers {
    if traveler.arrival <= @day { @places[Int(traveler.to)].news.hear(traveler.news) }
  }

  today = @day
  @travelers.retain(traveler => traveler.arrival > today)
}

fn World.work_towns(edit self) {
  claim invents_nothing(old self, self)
  claim every town: Town { @place(town).news == (old self).place(town).news }

  for town in Town.all {
    var rng = luck(@seed, @day, :town(town))
    @places[Int(town)].economy.pass_day(town, @day, edit rng)
  }
}

fn World.move_player(edit self) -> Stage? {
  claim has_spent_a_day(old @player, @player)
  claim invents_nothing(old self, self)
  claim if (old @player).knows_nothing_early(@day - 1) { @player.knows_nothing_early(@day) }

  var rng = luck(@seed, @day, :player)
  @player.travel_a_day(calendar.season(@day), edit rng)
}

// Returns what a merchant gains by a turn that takes the world from `was` to `now`. That's the
// posted price of each unit by which his town's stock has changed.
spec fn trade_gain(was: World, now: World, trader: Merchant) -> Int {
  town = trader.destination()
  payment(was.place(town).economy.market, now.place(town).economy.market)
}

fn World.move_rival(edit self, name: rivals.Name) {
  // His purse changes by just his trades and his guide's fee.
  spec morning = (old @rivals)[Int(name)].merchant
  claim @rivals[Int(name)].merchant.caravan.purse
    == morning.caravan.purse
      + trade_gain(old self, self, morning)
      - guide_fee(morning, @rivals[Int(name)].merchant)
  claim keeps_takings(old @places, @places)

  claim has_kept_pace((old @rivals)[Int(name)].merchant, @rivals[Int(name)].merchant)

  claim invents_nothing(old self, self)
  claim if is_talk_on_time(old @places, @day) { is_talk_on_time(@places, @day) }
  claim if (old @rivals)[Int(name)].merchant.knows_nothing_early(@day - 1) {
    @rivals[Int(name)].merchant.knows_nothing_early(@day)
  }

  claim every at in 0..@rivals.size { at == Int(name) or @rivals[at] == (old @rivals)[at] }

  var rng = luck(@seed, @day, :rival(name))
  edit rival = @rivals[Int(name)]
  has_traveled = rival.merchant.travel_a_day(calendar.season(@day), edit rng) is not none
  town = rival.merchant.town() else return
  edit place = @places[Int(town)]
  if has_traveled {
    cargo = rival.sell_up(edit place.economy.market, @day) else return
    place.last_sale = Sale { seller: name, cargo, day: @day }
  } else {
    departure = rival.try_to_leave(town, edit place.economy.market, @day, edit rng) else return
    place.news.record_rival_departure(name, departure)
  }
}

fn World.move_master(edit self, at: Size) {
  // His purse changes by just his trades, his guide's fee, his wage and what his steward receives.
  spec morning = (old @masters)[at].merchant
  spec home = (old @masters)[at].home
  claim @masters[at].merchant.caravan.purse + @place(home).steward.takings
    == morning.caravan.purse
      + (old self).place(home).steward.takings
      + trade_gain(old self, self, morning)
      - 2 * guide_fee(morning, @masters[at].merchant)
  claim keeps_takings(old @places, @places)

  claim @masters.size == (old @masters).size
  claim every other in 0..@masters.size { other == at or @masters[other] == (old @masters)[other] }
  claim has_kept_on((old @masters)[at], @masters[at])

  claim invents_nothing(old self, self)
  claim if is_talk_on_time(old @places, @day) { is_talk_on_time(@places, @day) }
  claim if (old @masters)[at].merchant.knows_nothing_early(@day - 1) {
    @masters[at].merchant.knows_nothing_early(@day)
  }

  edit master = @masters[at]
  var rng = luck(@seed, @day, :master(master.home))
  has_traveled = master.merchant.travel_a_day(calendar.season(@day), edit rng) is not none
  town = master.merchant.town() else return
  edit place = @places[Int(town)]
  if has_traveled {
    master.arrive(town, edit place.economy.market, edit place.steward, @day)
  }

  word = master.spend_day_in(town, edit place.economy.market, place.steward, @day) else return
  place.news.record_master_word(master.home, word)
}

// The first `count` rivals have had their turns, and have the caravans that those left them with.
spec fn have_rivals_finished(now: [Rival; 7], count: Int) -> Bool {
  World.move_rival.calls.size == count
    and every World.move_rival(world, name) returned _ {
      Int(name) < count
        and now[Int(name)].merchant.caravan == world.rivals[Int(name)].merchant.caravan
    }
}

// The same for masters, and no steward has less than he had after any of those turns.
spec fn have_masters_finished(now: World, count: Int) -> Bool {
  World.move_master.calls.size == count
    and every World.move_master(world, at) returned _ {
      at < count <= now.masters.size == world.masters.size
        and now.masters[at].merchant.caravan == world.masters[at].merchant.caravan
        and keeps_takings(world.places, now.places)
    }
}

spec fn keeps_takings(was: [Place; 12], now: [Place; 12]) -> Bool {
  every town: Town {
    now[Int(town)].steward.takings >= was[Int(town)].steward.takings
  }
}

fn World.move_rivals(edit self) {
  claim have_rivals_finished(@rivals, @rivals.size) and keeps_takings(old @places, @places)
  claim before World.move_rival(world, name) {
    Int(name) == World.move_rival.calls.size and world.rivals[Int(name)] == (old @rivals)[Int(name)]
  }

  claim every at, rival in @rivals { has_kept_pace((old @rivals)[at].merchant, rival.merchant) }
  claim invents_nothing(old self, self)
  spec is_on_time = is_talk_on_time(old @places, old @day)
    and every rival in old @rivals { rival.merchant.knows_nothing_early(old @day - 1) }
  claim if is_on_time {
    is_talk_on_time(@places, @day)
      and every rival in @rivals { rival.merchant.knows_nothing_early(@day) }
  }

  for moved, name in rivals.Name.all {
    // Those who are still to move are as they were.
    invariant every at, rival in @rivals {
      if at < moved {
        has_kept_pace((old @rivals)[at].merchant, rival.merchant)
      } else {
        rival == (old @rivals)[at]
      }
    }

    // They also know only what they could have known yesterday.
    invariant if is_on_time {
      is_talk_on_time(@places, @day) and every at, rival in @rivals {
        rival.merchant.knows_nothing_early(if at < moved { @day } else { @day - 1 })
      }
    }

    invariant have_rivals_finished(@rivals, moved) and keeps_takings(old @places, @places)

    @move_rival(name)
  }
}

fn World.move_masters(edit self) {
  claim have_masters_finished(self, @masters.size) and keeps_takings(old @places, @places)
  claim before World.move_master(world, at) {
    at == World.move_master.calls.size
      and at < world.masters.size == (old @masters).size
      and world.masters[at] == (old @masters)[at]
  }

  claim have_all_kept_on(old @masters, @masters)
  claim invents_nothing(old self, self)
  spec is_on_time = is_talk_on_time(old @places, old @day)
    and every master in old @masters { master.merchant.knows_nothing_early(old @day - 1) }
  claim if is_on_time {
    is_talk_on_time(@places, @day)
      and every master in @masters { master.merchant.knows_nothing_early(@day) }
  }

  for moved in 0..@masters.size {
    // Those who are still to move are as they were.
    invariant every at, master in @masters {
      if at < moved {
        has_kept_on((old @masters)[at], master)
      } else {
        master == (old @masters)[at]
      }
    }

    // They also know only what they could have known yesterday.
    invariant if is_on_time {
      is_talk_on_time(@places, @day) and every at, master in @masters {
        master.merchant.knows_nothing_early(if at < moved { @day } else { @day - 1 })
      }
    }

    invariant have_masters_finished(self, moved) and keeps_takings(old @places, @places)

    @move_master(moved)
  }
}

// The player is leaving this town, and will remember how the masters in it stood. That also puts
// any word of a branch's earlier caravan out of mind, even if it's from today.
pub fn World.take_leave_of_masters(edit self, town: Town) {
  claim invents_nothing(old self, self)
  claim every day: Day {
    if day >= @day and (old @player).news.could_reach(town, day) {
      @player.news.could_reach(town, day)
    }
  }

  for master in @masters {
    if master.merchant.town() != some(town) { continue }
    @player.news.record_master_word(master.home, master.word(town, @place(town).steward, @day))
  }
}

// Moves on to tomorrow, and returns what befell the player on the road.
pub fn World.pass_day(edit self) -> Stage? {
  claim @day == old @day + 1 and has_spent_a_day(old @player, @player)
  claim every at, rival in @rivals { has_kept_pace((old @rivals)[at].merchant, rival.merchant) }
  claim have_all_kept_on(old @masters, @masters)
  claim if (old self).is_news_on_time() { @is_news_on_time() }
  claim adds_only_the_truth(old self, self)

  // **Nobody cheats.** Each rival and master has one turn, which accounts for his purse to the
  // cowrie, and nothing else touches it. What he hands over is still with the steward at night.
  claim before World.move_rival(world, name) {
    Int(name) == World.move_rival.calls.size
      and world.rivals[Int(name)].merchant.caravan == (old @rivals)[Int(name)].merchant.caravan
  }

  claim have_rivals_finished(@rivals, @rivals.size)
  claim before World.move_master(world, at) {
    at == World.move_master.calls.size
      and at < world.masters.size == (old @masters).size
      and world.masters[at].merchant.caravan == (old @masters)[at].merchant.caravan
  }

  claim have_masters_finished(self, @masters.size) and keeps_takings(old @places, @places)

  // A rival or a master gets cowries, camels and goods only by the trade that the player uses.
  claim never uses Caravan.earn
  claim never uses Caravan.add except [Caravan.trade, Caravan.lose_camels]
  claim never uses Caravan.new except [Caravan.lose_camels]

  @close_markets()
  @gossip()
  @send_travelers()
  @day += 1

  @work_towns()
  @welcome_travelers()
  stage = @move_player()
  @move_rivals()
  @move_masters()
  @gossip()
  stage
}

// Moves a rival in two worlds, and returns whether they did the same in both. The worlds may differ
// in everything but the luck, the rival and the market where they are or are going, so nothing else
// can sway them. Only the prover uses this.
pub fn is_rival_unswayed(edit one: World, edit other: World, name: rivals.Name) -> Bool {
  proved require one.seed == other.seed and one.day == other.day
  proved require one.rivals[Int(name)] == other.rivals[Int(name)]
  spec town = (old one).rivals[Int(name)].merchant.destination()
  proved require one.place(town).economy.market == other.place(town).economy.market

  claim result

  one.move_rival(name)
  other.move_rival(name)
  one.rivals[Int(name)] == other.rivals[Int(name)]
}

// The same for a master. Only the market and the steward of a town that he could be in today can
// sway him, so an order for him waits at his branch.
pub fn is_master_unswayed(edit one: World, edit other: World, at: Size, other_at: Size) -> Bool {
  proved require one.seed == other.seed and one.day == other.day
  proved require at < one.masters.size and other_at < other.masters.size
  proved require one.masters[at] == other.masters[other_at]
  spec trader = (old one).masters[at].merchant
  spec town = trader.destination()
  proved require (trader.position is :on_road(trip) and trip.covered + 1 < trip.route.road.days)
    or (one.place(town).economy.market == other.place(town).economy.market
      and one.place(town).steward == other.place(town).steward)

  claim result

  one.move_master(at)
  other.move_master(other_at)
  one.masters[at] == other.masters[other_at]
}
