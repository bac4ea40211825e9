pub data Color { red: F64, green: F64, blue: F64 }
pub Color is vector

pub fn hex(code: Int) -> Color {
  Color { red: F64((code >> 16) & 255), green: F64((code >> 8) & 255), blue: F64(code & 255) }
}

pub const ink = hex(0x33261d)
pub const white = hex(0xfffdf6)
pub const bone = hex(0xf1e2bd)
pub const glow = hex(0xffe96b)
pub const sky = hex(0xdff3f7)

pub fn Color.toward(self, other: Color, share: F64) -> Color { self + (other - self) * share }
pub fn Color.darker(self, share: F64) -> Color { @toward(ink, share) }
pub fn Color.lighter(self, share: F64) -> Color { @toward(white, share) }
