# Notes

## Open questions about the spec
- "Saving along the way" may mean saving the game or saving money. The game does both: it saves
  itself as it's played, and a trading house is bought out of what the player has put by.
- "Prices must follow from what a town has and needs" is taken to cover water, fodder and camels
  too, and not only the four trade goods.

## What must always hold
1. A price depends only on what the town has and what it needs. Selling to a town never raises it,
   and a big sale pushes it down.
2. I can't make money by buying and selling on the spot, in any order or amount.
3. The warning before I leave is honest. If it says that my supplies will last, they do, whatever
   the desert does. If it says that they won't, they don't.
4. Nobody, neither a rival nor I, knows a distant price sooner than a traveler could have brought
   it, and every price in the news was once true.
5. Rivals pay what I'd pay, carry what I could carry, and cross the desert as I do.
6. Nobody spends cowries that they don't have, or loads more than their camels can carry.
7. My game is there when I come back, and a save that can't be read is never written over.
