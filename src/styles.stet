// How each kind of thing looks. Nothing is shown by color alone.
import extra/tui { Style }

pub const plain = Style {}
pub const strong = Style { bold: true }
pub const muted = Style { dim: true }
pub const accent = Style { color: :cyan }
pub const good = Style { color: :green }
pub const bad = Style { color: :red, bold: true }
pub const points = Style { color: :yellow }
