// Borrowing and repaying.
import extra/term_ui as ui
import ./app { App }
import ./debt
import ./styles

const step = 2000

pub fn show(edit app: App) {
  owed = app.game.debt.owed
  styles.panel("The moneylender", () => {
    ui.text(
      "The lenders advance up to {debt.credit_limit.with_commas()} cowries, at about 4% a month."
    )
    days =
      app.game.debt.days_of_grace() else return ui.label("You owe nothing.", style: styles.good)
    ui.text(
      "You owe {owed.with_commas()}. In {days.with_noun("day", "days")} that will be {debt.foreclosure_level.with_commas()}, and they'll call it in, wherever you are. If your purse can't cover it then, you're ruined.",
      style: if owed >= debt.warning_level { styles.danger } else { styles.plain },
    )
  })

  if ui.is_pressed(:char('b'), help: "borrow {step.with_commas()}") { app.borrow(step) }
  if ui.is_pressed(:char('p'), help: "pay {step.with_commas()}") { app.repay(step) }
  if ui.is_pressed(:char('a'), help: "pay all you can") { app.repay(owed) }
}
