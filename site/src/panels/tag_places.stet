// Finds each tag a place beside its terrace, where it covers nothing and nothing covers it.
import shading { Vec2, abs, vec2 }
import lake/shore { Bank }
import ../picture/framing { Framing }
import ../picture/rect { Rect }

const gap_pixels: F32 = 6

// The places to try, on a square that goes from -1 to 1 round a terrace.
const steps_per_side = 16

const ways: List<Vec2> = List
  .filled_by(steps_per_side, k => F32(k) * 2 / F32(steps_per_side) - 1)
  .flat_map(along => [vec2(along, -1), vec2(1, along), vec2(-along, 1), vec2(-1, -along)])

// The way from each bank's terrace to the middle of its tag, if it's one of the `tagged`.
pub fn offsets(tagged: [Bank], size: Vec2, panels: [Rect], framing: Framing) -> Map<Bank, Vec2> {
  var taken = panels + shore.banks().map(bank => framing.terrace(bank)), found = Map<Bank, Vec2>()
  for bank in tagged {
    center = framing.to_window(shore.terrace(bank))
    place = place_for(bank, size, taken, framing)
    found[bank] = place - center
    taken.push(Rect.around(place, size))
  }

  found
}

// A tag has the free place beside its terrace that's nearest to its favorite. If there's none, as
// under a duck's card, it goes farther out, and failing that, to where least of it is hidden.
fn place_for(bank: Bank, size: Vec2, taken: [Rect], framing: Framing) -> Vec2 {
  (center, terrace) = (framing.to_window(shore.terrace(bank)), framing.terrace(bank))
  window = Rect.around(framing.window / 2, framing.window)
  reach = (terrace.size() + size) / 2 + gap_pixels
  favorite = favorite_way(bank, size, framing)
  in_order = ways.sorted_by(way => (way - favorite).length())
  for ring in 0..(if terrace.overlap(window) > 0 { 7 } else { 1 }) {
    for way in in_order {
      place = center + way * reach * (1 + F32(ring) / 3)
      if hidden_area(place, size, taken, window) == 0 { return place }
    }
  }

  beside = in_order.map(way => center + way * reach)
  beside.min_by(place => hidden_area(place, size, taken, window)) else panic("there are no ways")
}

// How many pixels of a tag, with a thin margin, would be outside the window or on something else.
fn hidden_area(place: Vec2, size: Vec2, taken: [Rect], window: Rect) -> F32 {
  room = Rect.around(place, size + 2)
  (room.area() - room.overlap(window) + taken.sum(other => room.overlap(other))).round()
}

// A tag hides least water along the shore, or beyond an end of the lake if the view has room.
fn favorite_way(bank: Bank, size: Vec2, framing: Framing) -> Vec2 {
  at = shore.terrace(bank)
  if abs(at.x) < shore.radii.x * 0.6 { return framing.turn(vec2(-at.x / abs(at.x), 0)) }
  room = framing.view_size.x / 2 - (abs(at.x) + shore.terrace_radius) * framing.pixels_per_foot()
  if room > size.x + gap_pixels * 2 {
    vec2(at.x / abs(at.x), 0)
  } else {
    framing.turn(vec2(0, at.y / abs(at.y)))
  }
}
