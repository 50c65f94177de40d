// How the panels describe and color whoever is on a bank.
import ../people/feeder { Temper }
import ../picture/palette
import ../pond { Occupant }

pub fn habit(temper: Temper) -> Text {
  match temper {
    :generous => "big handfuls, all day"
    :stingy => "a few at a time"
    :erratic => "floods, then nothing"
    :steady(rate) => "{rate} peas a second"
  }
}

pub view Dot(occupant: Occupant) {
  hex = Int(palette.hex(occupant))

  <span class="dot" style.background-color="rgb({hex >> 16} {(hex >> 8) & 255} {hex & 255})"></span>
}
