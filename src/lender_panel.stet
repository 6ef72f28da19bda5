// Borrowing and repaying, and the warning that the debt can't be met.
import extra/term_ui as ui
import ./app { App }
import ./debt { Shortfall }
import ./questions
import ./styles

const step = 2000

pub fn show(edit app: App) {
  owed = app.game.debt.owed
  styles.panel("The moneylender", () => {
    ui.text(
      "The lenders advance up to {debt.credit_limit.with_commas()} cowries, at about 4% a month."
    )
    call = app.game.debt.coming_call() else return ui.label("You owe nothing.", style: styles.good)
    ui.text(
      "You owe {owed.with_commas()}. In {call.days.with_noun("day", "days")} that will be {call.sum.with_commas()}, and they'll call it in, wherever you are. If your purse can't cover it then, you're ruined.",
      style: if owed >= debt.warning_level { styles.danger } else { styles.plain },
    )
  })

  if ui.is_pressed(:char('b'), help: "borrow {step.with_commas()}") { app.borrow(step) }
  if ui.is_pressed(:char('p'), help: "pay {step.with_commas()}") { app.repay(step) }
  if ui.is_pressed(:char('a'), help: "pay all you can") { app.repay(owed) }
}

pub fn warning(shortfall: Shortfall) {
  Shortfall { call, purse } = shortfall
  ui.text(
    "The lenders will call in {call.sum.with_commas()} in {call.days.with_noun("day", "days")}, and you'd have only {purse.with_commas()}.",
    style: styles.danger,
  )
}

pub fn confirm_rest(edit app: App) {
  ui.dialog("rest", "Rest anyway?", width: :fixed(76), children: () => {
    if app.shortfall_at_rest() is some(shortfall) { warning(shortfall) }
    if questions.is_agreed(edit app, yes: "rest", no: "not yet") { app.rest_anyway() }
  })
}
