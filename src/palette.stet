// The styles that the screen is drawn in. Nothing depends on color alone.
import extra/tui { Style }

pub const plain = Style {}
pub const strong = Style { bold: true }
pub const faint = Style { dim: true }
pub const wood = Style { color: :numbered(179) }
pub const machine = Style { color: :cyan }
pub const good = Style { color: :green, bold: true }
pub const stamp = Style { color: :green, bold: true, reverse: true }
pub const danger = Style { color: :red, bold: true }
pub const alarm = Style { color: :red, bold: true, reverse: true }
