// The threads. Each carnation is in its dancer's colors, and the guitarist's thread locks its edge.
import ../rules/show { Player }

pub table Silk | dark: Str | main: Str | light: Str | lock: Str {
  crimson      | "#6e0a20" | "#dc1f3c" | "#ff6b74"  | "#ffd98a"
  saffron      | "#9a4a0c" | "#f5a623" | "#ffdf85"  | "#e8283f"
  rose         | "#8a1450" | "#ee5c98" | "#ffb3cf"  | "#fff0c4"
  ivory        | "#a88452" | "#f3e2bd" | "#fffaf0"  | "#e8283f"
}

pub fn Silk.of(dance: Int) -> Silk { Silk.all[dance] }

// What scores nothing is sewn in this.
pub const gray = "#8b8794"

pub const cloth = "#0e0b12"
pub const ivory = "#f8ecd4"
pub const turquoise = "#4fd6cf"
pub const ink = "#170d12"

pub table color_of(player: Player) -> Str {
  :lola  => "#ff6b74"
  :mateo => "#ffc64d"
}
