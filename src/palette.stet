// The styles of the screen. Nothing depends on color alone.
import extra/tui { Run, Style }

pub const plain = Style {}
pub const faint = Style { dim: true }
pub const strong = Style { bold: true }
pub const gold = Style { color: :yellow }
pub const good = Style { color: :green }
pub const bad = Style { color: :red, bold: true }
pub const pencil = Style { color: :cyan, bold: true }

pub fn run(text: Str, style: Style = Style {}) -> Run { Run { text, style } }
