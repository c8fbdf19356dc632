// What each color means, on every screen.
import extra/tui { Run, Style }

pub const plain = Style {}
pub const muted = Style { dim: true }
pub const strong = Style { bold: true }
pub const untranslated = Style { color: :red, bold: true }
pub const folded = Style { color: :cyan }
pub const removed = Style { color: :yellow, strike: true }
pub const added = Style { color: :green, bold: true }
pub const warning = Style { color: :yellow, bold: true }

pub fn run(text: Str, style: Style = plain) -> Run { Run { text, style } }

// Keeps text that has line breaks or tabs on one row.
pub fn one_line(text: Str) -> Text {
  text.replace("\n", "↵").replace("\r", "↵").replace("\t", "⇥")
}
