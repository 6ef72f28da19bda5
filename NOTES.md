# Notes

## Open questions about the spec
None.

## What must always hold
1. A price depends only on what the town has and what it needs. Selling to a town never raises it,
   and a big sale pushes it down.
2. I can't make money by buying and selling on the spot, in any order or amount.
3. Nobody spends cowries that they don't have, or loads more than their camels can carry.
4. The warning before I leave is honest. If it says that my supplies will last, they do, whatever
   the desert does. If it says that they won't, they don't.
5. Nothing outruns a traveler. Nobody learns of a distant price or caravan, and nothing that I do
   reaches a distant caravan, sooner than a traveler could. Every price in the news was once true.
6. Rivals and masters pay, carry and travel as I do, and act only on what they've seen or heard.
   Their purses change only by their trades at the posted prices, their fees, and what a master
   hands over, all of which reaches the steward or me. A master never loses a camel.
7. Fitting out, handing over, collecting and taking back never make or lose a cowrie, a camel or a
   ware.
8. I'm told that a caravan is stuck at most once for each of its stays in a town, and never when its
   master only rested or was held. Old word of it always gives its age.
9. The lenders never ruin me unless I was warned, and said yes to that journey or that rest. If I
   leave the debt alone, it's called in on just the day, and for just the sum, that the moneylender
   gave.
10. I'm told how many cowries each key in a town moves.
11. When a rest or a journey ends in a town, and play goes on, the answer says "More in the journal:
    press j." if one of its lines is out of sight, and only then.
12. My game is there when I come back, even if an older version saved it. The game never writes over
    a save that it can't read, or that it hasn't itself read or written.
13. `q` never loses play without my yes.

## Other rules that a player would notice

### Markets and roads
- "Saving along the way" means both the game and money. Water, fodder and camels are priced by stock
  and need, as the trade goods are.
- Brokers take 5% of each unit that's bought or sold, rounded down, plus one cowrie. So cheap water
  and fodder can bear 10% or more.
- Resting in a town costs nothing but interest.
- Provisioning that runs out of cowries, room or the town's stock keeps what it has bought, and says
  what that cost. With no camels it's refused.
- A guide stays on until dismissed, and is paid again at each departure.
- Storms and straying add at most 1, 2 or 3 days on a calm, wild or harsh road, and 3 more without a
  guide. Storms are twice as likely in the hot season.
- Raiders take a quarter of each trade good, rounded down, and never cowries, camels or supplies.
- Each day without supplies kills a quarter of the camels, rounded up, and the game is lost if the
  last one dies short of a town.
- Luck follows from the game's seed and the date, so reloading doesn't change it. Each town, each
  merchant and each branch's master has its own.
- Rivals have no debts or branches. They sell all their goods on arrival, rest two days, and leave
  only with supplies that are sure to last. The map and the news show them as last heard of.

### The debt and the house
- The debt grows by about 4% a month, and by at least a cowrie a day. Loans stop at 30,000. When
  it's called in, only the purse counts, whatever the camels and goods are worth. The journal gives
  the sum, whether or not I can pay it.
- Leaving needs a yes if the lenders would call in the debt within the road's worst number of days,
  counting the day of arrival, and the purse less the guide's fee is below that sum. So does
  resting, for one day and with no fee. Rent and takings that haven't been collected don't count,
  and can't pay the lenders, and nor can a master's purse.
- The question before leaving gives that sum, the days, the purse and the supply warning, and speaks
  of dying camels only if supplies aren't sure to last. One yes answers both dangers.
- Branches cost 30,000, 60,000 and so on, and can't be sold. Stored goods don't spoil. Play goes on
  after a win.
- The rent for a day's rest is the answer to that key, even if the day ruins me, and isn't in the
  journal. Rent that I collect on arrival is.

### Hired caravans
- Each branch may have one, on a road from its town. It takes at least one of my camels and a float
  in whole thousands, of at least 1,000. I keep at least one camel, and enough for my load. A
  refusal says why, and changes nothing.
- A master first leaves the day after he's fitted out. At each departure he pays a guide, and as
  much again as his wage, buys supplies for the worst days, and then loads as a rival would. He
  leaves even if nothing pays. If he can't have the fees and all of the supplies, he buys nothing,
  and tries again each day. He sells all his goods on arrival, and leaves two days later. He never
  buys or sells camels, or borrows.
- Masters act after the rivals, in the order that their branches were opened.
- A master hands over once he has come home and sold. His takings are collected with the rent, even
  if the caravan has since been taken back. The journal gives them separately, on a day of rest too.
- A hold is ordered or lifted only at the caravan's branch, and keeps it there from the day that
  it's home. Once that's lifted he leaves the next day, but not before his two days of rest are up.
- A caravan can be taken back in any town where it and I both are. The branch's next one starts with
  no hold and nothing handed over, and word of the last is never shown as word of it.
- A master starts with my news, and swaps news in towns. Word of each departure, and of each day
  that he waits or is held, spreads from that town. Whoever hears of his cargo allows for it. His
  arrival and his rest aren't news, but I remember how he stood when I left a town that he was in.
- A caravan's `&` stays on the map once he's due, beside the town where the latest word had him or
  had him going. His float, date and sum handed over are shown only at his branch.
- When a day has passed and my latest word of a master is that he's waiting, the journal says as bad
  news that he's stuck, with his branch, that town and his purse.
  - The line is dated the day that I'm told. Older word begins with its age on that date, as in
    "26d ago:", which stays as written. A wait that's over by my first word of it brings no line.
  - A hold or a restart doesn't begin a new stay. A later stay gets its own line, even if I never
    heard that he'd left, and so does the branch's next caravan.
  - These lines follow the day's rent and takings, in the order that the branches were opened, come
    before anything about the lenders, and count toward the journal's twelve.
  - In a save from before there were such lines, a wait that I know of gets its line once a day
    passes. Its word can't tell apart two stays in one town with the same purse, so the second's
    line waits for fresh word.

### The screen
- The answer to a key stays on the screen until the next key. A branch's price and a guide's fee are
  given beforehand, and not in the answer.
- "More in the journal" follows any rent on the same row. A journey's lines are all those since the
  day that I left, even if I watched them go by, or quit and came back on the way. One that has
  dropped out of the journal's twelve is out of sight, even with `j` open. One that's only behind
  the dialog for a great house isn't, since it's there when that closes.
- A line of the status bar that's too long for the terminal takes a second row, from the map.

### Saving
- A folder has one saved game, and only one copy of the program may have it open. It's saved within
  a second of each change, and on the way out, even if nothing has changed. Each time, a file that's
  gone is written again. One that isn't exactly what this run last read or wrote makes the save
  fail, with the reason "the saved game was changed from outside".
- If the folder is removed, saves fail until there's one of that name again. A second copy can start
  a game there, and the folder then goes to whichever copy saves first.
- `q` saves first. If that fails, it gives the reason and asks "Quit without saving?", on top of
  whatever was open, and no day passes. `n` or Esc goes back, and `q` tries again. `y` tries once
  more and quits, with a message and exit code 1 if that failed too. Saving is still tried each
  second meanwhile, and if it works, the question says so and stays until it's answered. Ctrl-C and
  signals don't ask.
