// The look that the panels share.
import extra/term_ui as ui
import extra/tui { Style }

pub const plain = Style {}
pub const faint = Style { dim: true }
pub const heading = Style { bold: true }
pub const bargain = Style { color: :cyan }
pub const good = Style { color: :green }
pub const caution = Style { color: :yellow }
pub const danger = Style { color: :red, bold: true }

pub fn panel(title: Str, children: fn()) {
  ui.panel(title, height: :fit, padding: (1, 0), children: children)
}

pub fn number_column(title: Str, width: Size) -> ui.TableColumn {
  ui.TableColumn { title, width: :fixed(width), align: :right }
}

pub fn number_cell(number: Int, style: Style = plain) {
  ui.label(number.with_commas(), style: style, align: :right)
}
