// The latest entries in the player's journal.
import extra/term_ui as ui
import ./calendar
import ./game { Game }
import ./styles

// Takes up exactly `rows` rows.
pub fn latest(game: Game, rows: Size) {
  ui.column(height: :fixed(rows), () => {
    for entry in game.journal.entries.last_items(rows) {
      ui.row(gap: 2, () => {
        ui.label(
          calendar.short_date(entry.day),
          style: styles.faint,
          align: :right,
          width: :fixed(7),
        )
        ui.label(entry.text, style: if entry.is_bad { styles.caution } else { styles.plain })
      })
    }
  })
}

pub fn show(game: Game) {
  styles.panel("Journal", () => latest(game, game.journal.entries.size))
}
