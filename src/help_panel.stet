// How to play. A first game opens with this.
import extra/term_ui as ui
import ./house
import ./styles

pub fn show() {
  styles.panel("Saharan Salt Caravan", () => {
    ui.text(
      "Buy where a town has plenty, and sell where it has need. Pay off your debt and open {house.branches_to_win} branches, and yours will be a great house."
    )
    ui.label("")
    ui.label("For a first journey:", style: styles.heading)
    ui.label("  t      look at the roads. Timbuktu and Walata always want salt")
    ui.label("  g p    hire a guide, and provision with water and fodder")
    ui.label("  Enter  set out. When you arrive, m opens the market and a sells the lot")
    ui.label("")
    ui.text(
      "Every sale lowers the price, so spread a big load over several goods. News is as old as the road is long, and a rival may get there first. Grain and dates are cheap after harvest, and water is dear in the hot season."
    )
    ui.label("")
    ui.label("@ is you, ⌂ is a branch of yours, and a letter is where a rival should be.")
  })
}
