// The styles that several pages use.
import extra/tui { Style }

pub const strong = Style { bold: true }
pub const muted = Style { dim: true }
pub const heading = Style { bold: true, color: :cyan }
pub const warning = Style { color: :yellow }
