// The styles of text that the whole screen shares, and how a line is written in them.
import extra/term_ui as ui
import extra/tui { Run, Style }

pub const muted = Style { dim: true }
pub const notice = Style { color: :cyan }
pub const alarm = Style { color: :red, bold: true }
pub const gold = Style { color: :yellow, bold: true }

pub fn run(text: Str, style: Style = Style {}) -> Run { Run { text, style } }

pub fn line(take runs: List<Run>) { ui.styled_text(runs, wraps: false) }
