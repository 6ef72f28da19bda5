# Reviews

## 6 January 2027, at d9cc146
No bug found.

### For the owner to decide
These follow from NOTES.md, and the first three from its open question. The figures are from the
tests' `game_with_twelve` (six camels and 21,000 from every town), on seeds 1 to 30 for two years each,
with a player who wanders by `roam` on the same seed. Masters were stuck in 418 stays, and 386 lines
were written.

1. **A distant caravan stands idle for weeks before its line comes.** The median was 28 days, and the
   longest 69. For a player who stays in Taoudenni, they were 18 and 58. The ticket's complaint was
   that "months go by". Should the line come at once, as an exception to rule 12?
2. **Some waits never get a line,** though the ticket asks for one for each stay. There were 22 that
   still had none four months after they ended. All but two lasted five days or fewer. The longest
   was 17 days: the Ghat caravan on seed 3, from 29 Mar 1353.
3. **A line can be out of date, and doesn't say so.** It says "is stuck", under today's date, and 13
   came after he had left. Open src/golden/twelve_caravans.save.gz and rest a day: "Your Kano caravan
   is stuck in Agadez with 2,789.", when he's in Kano with 43. A player could cross the desert to the
   wrong town. Only `k` gives the word's age. Should the line give it too?
4. **A line may never show under the map,** which has room for three. Up to five came on one day, and
   the first two of those are then only in `j`, with nothing to say that there are more.

### What I tried
- **Stuck lines.** In those games, and 30 more with the player at rest, no stay was told of twice, and
  every line was of a real wait.
- **The built program at 80 by 24.** Two caravans stuck in one town, taking back and fitting out
  twice over, the panels with twelve caravans and stores, selling every camel, and Space at the same
  moment as the road's timer, both on arriving and on perishing.
- **Long play.** Over 30,000 random keys from three starting games, with resizing, and 100 years of
  rest with twelve caravans, then quitting and coming back.
- **Saves.** One cut short, one of zeros, one replaced during play and then put back, starting again
  while it was replaced, and a closed terminal. Also links to the save and to its folder, a dangling
  link, an empty or relative `XDG_DATA_HOME`, and the largest seed. Nothing was lost. A save that
  links out of its folder, and `--dir "a b/é/../c/"` where none of those exist, are refused at the
  start with "access is denied".

### What's called proved
README.md said more than the claims do, in these places:
- **Rivals' and masters' dealings, and handing over,** are proved of each step, and not of the day that
  calls them. In a scratch copy, I had the day give a departing rival free cowries, by `Caravan.join`,
  and have masters hand their takings to a copy of the steward, which loses them.
- **Word of a rival** is on time only by the date that it bears. In that copy, I also dated it day 0.
  With all three slips, 183 of the 184 claims were still proved. The search for the other, on rivals'
  choices, was inconclusive.
- **The quickest ways** between towns, which the claims about news measure by, are only tested.
- **A rival on the road** may, by the claim, be swayed by the market that they're heading for.
- **A stuck caravan.** No claim says how long a master rests, or that one who's called waiting has
  tried to leave.

## 6 January 2027, at c0d3406
No bug found. This review looked where the one above didn't, and didn't check again what's called
proved.

### For the owner to decide
1. **The moneylender quotes 40,000, and takes up to 53 more.** With `--seed 1`, press `l`, `b` five
   times, and `r` 213 times. The panel says "You owe 39,970. In 1 day that will be 40,000", but the sum
   is 40,024. So a purse of 40,010 looks safe there, and isn't. Nobody is ruined unwarned, since resting
   or leaving then asks, with the true sum. Should the panel give it too?
2. **A debt that's called in and paid is never given a figure.** With that debt and 50,000, `r` leaves
   9,976, and the journal says only "The lenders call in your debt." and "You are free of debt." A day's
   rest at a branch also adds 60 in rent without a word. README.md lists "a key which moves cowries says
   how many" as tested, but that test meets neither case. Should the journal give the sum?

### What I tried
- **A whole day's money,** which README.md says isn't proved. For 21,600 days on 20 seeds, with twelve
  caravans, holds, replacements and reloads, I worked out each rival's and master's sales, purchases and
  fees apart from the game's trading code. Every purse and market agreed at the end of every day, and
  nobody left short of supplies.
- **Rivals in the long run.** In 120 games of 20 years, with no masters, twelve small ones or twelve rich
  ones, every rival was still traveling at the end.
- **New games.** On 1,500 seeds, the help's first journey could be provisioned and begun, and there was
  news of every town.
- **Saves from earlier builds.** I built a411bce, 4bc6ee1, 8b810f9 and d44ba5b, and saved with each in a
  town, on the road, perished and ruined. All sixteen opened and played on.
- **Space on the road.** Over 20 two-year games of constant travel, none of 240 stuck lines had dropped
  out of the journal by the journey's end. Three were only in `j`, as in point 4 above.
- **Stopping.** 80 kills just after `q` left a good save and no stray file. SIGTERM, SIGINT, SIGQUIT and
  SIGHUP each saved and put the terminal back. Ctrl-Z on the road kept a second copy out, and play went
  on after `fg`. Of three copies started at once, just one got the game, 20 times in 20.
- **Terminals and keys.** Sizes from 10 by 3 to 400 by 120, `NO_COLOR`, `TERM` as `dumb`, `vt100` or
  unset, piped input and output, a paste that holds game keys, Tab, Home, End and Page Down.
- **Arguments and folders.** Negative seeds, odd values of `--dir`, a `HOME` that's missing or linked,
  and a save that's empty, a folder or 2 GB long. Each worked or was refused with a reason. A named pipe
  in the save's place makes the start wait in silence, but no player is likely to have one.
- **Whether the screen tells the truth.** A random player that read only the built program's screen
  set out 681 times, from new games and two older saves, often short of supplies. Each journey went as
  its warning said, and none of the 179 lost games came unwarned. Prices followed from "Town has" and
  "Needs", 654 quotes for a whole load were paid exactly, and `c` always left enough for `p`. The guide's
  fee and the interest were right too.
- **News on the screen.** In those games, the market, the roads and the news gave the same distant prices.
  No price or word of a rival came sooner than the quickest roads allow, by a table of my own. The 552
  reports of a town on a day when the player left it matched what they had seen there.
- **A folder removed during play,** with a long name. The reason took two rows, and twelve caravans and
  the help still fitted. When a second copy made the folder again, the first saved its game there and
  said so in the question about quitting, and the second left that save alone.
