// Each kind of person has a color, which marks their hat, their label and the wakes of the ducks
// that are bound for them.
import shading { Rgb, srgb }
import ../pond { Occupant }

pub table hex(occupant: Occupant) -> u32 {
  :nobody             => 0xc9d6d8
  :feeder(:generous)  => 0xffdc3d
  :feeder(:stingy)    => 0x6fd0ff
  :feeder(:erratic)   => 0xe382ff
  :feeder(:steady(_)) => 0x4dffc3
  :viewer             => 0xff6b57
}

pub fn tint(occupant: Occupant) -> Rgb { srgb(hex(occupant)) }
