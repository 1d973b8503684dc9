// The colors, and the styles that are made from them.
import extra/tui { Color, Style }

pub const night: Color = :numbered(233)
pub const slate: Color = :numbered(236)
pub const stone: Color = :numbered(239)
pub const gray: Color = :numbered(246)
pub const white: Color = :numbered(255)
pub const gold: Color = :numbered(220)
pub const pink: Color = :numbered(205)
pub const rose: Color = :numbered(218)
pub const red: Color = :numbered(203)
pub const maroon: Color = :numbered(52)
pub const sky: Color = :numbered(117)
pub const deep_water: Color = :numbered(17)
pub const shallows: Color = :numbered(25)
pub const grass: Color = :numbered(22)

pub fn ink(color: Color, background: Color = night) -> Style { Style { color, background } }

pub fn bold(color: Color, background: Color = night) -> Style {
  Style { color, background, bold: true }
}
