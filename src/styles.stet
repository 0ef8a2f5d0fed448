// The styles of text that the screens share.
import extra/tui { Style }

pub const bold = Style { bold: true }
pub const muted = Style { dim: true }
