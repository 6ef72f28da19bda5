// How to play. A first game opens with this.
import extra/term_ui as ui
import ./app { App }
import ./house
import ./styles

pub fn show(edit app: App) {
  styles.panel("Saharan Salt Caravan", () => {
    ui.text(
      "Buy where a town has plenty, and sell where it has need. Pay off your debt and open {house.branches_to_win} branches, and yours will be a great house."
    )
    ui.label("")
    ui.label("For a first journey:", style: styles.heading)
    ui.label("  t      look at the roads. Timbuktu and Walata always want salt")
    ui.label("  g p    hire a guide, and provision with water and fodder")
    ui.label("  Enter  set out. When you arrive, m opens the market and a sells the lot")
    ui.label("")
    ui.text(
      "Every sale lowers the price, so spread a big load over several goods. News is as old as the road is long, and a rival may get there first. Grain and dates are cheap after harvest, and water is dear in the hot season."
    )
    ui.label("")
    ui.label("@ is you, ⌂ is a branch of yours, and a letter is where a rival should be.")
    ui.label("& is a caravan that you've hired. Press → to read about those.")
  })

  if ui.is_pressed(:right, help: "hired caravans") { app.open(:caravan_help) }
}

// This is as tall as the fullest screen has room for.
pub fn caravans(edit app: App) {
  styles.panel("Hired caravans", () => {
    ui.text(
      "Each branch may hire one master. There, press k, choose a road, some of your camels and a float in thousands, and press Enter. He leaves the next day."
    )
    ui.text(
      "He goes to and fro. Each time, he pays a guide and the same again as his wage, buys supplies for the worst days, and loads what he's heard will pay. If he can't have the fees and supplies, he waits, and your journal says that he's stuck once you hear of it. He sells all on arrival, and rests two days. He never borrows, or buys, sells or loses a camel."
    )
    ui.text(
      "At home he leaves all above his float with your steward, for you to collect with the rent. The lenders count neither that nor his purse."
    )
    ui.text(
      "At his branch, o holds him once he's home, or lifts the hold. In any town where you both are, b takes back his camels, load and purse."
    )
    ui.text(
      "He carries news, and word spreads when he leaves, waits or is held. Others allow for his cargo. The panel and & on the map go by your latest word. His branch also shows his float, his first day, and all that he has handed over."
    )
  })

  if ui.is_pressed(:left, help: "back") { app.open(:help) }
}
