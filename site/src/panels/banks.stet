// A button over each terrace, to choose who feeds there, with a tag that gives the rings in
// figures.
import icons { Icon }
import shading { Vec2, abs, vec2 }
import lake/shore { Bank }
import widgets/menus
import ../people/feeder { Temper }
import ../picture/framing { Framing }
import ../report { BankReport }
import ../session
import ./occupants { Dot }
import ./trend { Trend }

// The room that a tag needs, with some to spare for a wide font.
const tag_pixels: F32 = 125

type Side = left | right | above | below

pub view BankButton(seen: BankReport) {
  live center = session.framing.to_window(shore.terrace(seen.bank))
  live width = session.framing.pixels_per_foot() * shore.terrace_radius * 2
  name = shore.name(seen.bank)

  <div class="bank" style.left="{@center.x}px" style.top="{@center.y}px" style.width="{@width}px">
    <menus.Menu
      class="plain terrace"
      aria-label="Who feeds at {name}"
      data-tip={name}
      popup_class="dark"
    >
      view label() {
        if seen.occupant == :nobody { <Icon name={icons.user_round_plus}/> }
      }
      for temper in Temper.all {
        <menus.RadioItem
          checked={seen.occupant == :feeder(temper)}
          on.click={session.order(:set_feeder(seen.bank, temper))}
        >
          <Dot occupant={:feeder(temper)}/>
          <span>{occupants.title(:feeder(temper))}</span>
          <small class="muted">{occupants.habit(temper)}</small>
        </menus.RadioItem>
      }
      <menus.RadioItem
        checked={seen.occupant == :nobody}
        on.click={session.order(:set_feeder(seen.bank, none))}
      >
        <Dot occupant={:nobody}/>
        <span>"Nobody"</span>
      </menus.RadioItem>
    </menus.Menu>
    if seen.occupant != :nobody or seen.ducks > 1 or seen.food > 1 { <Tag seen={seen}/> }
  </div>
}

view Tag(seen: BankReport) {
  <div class="tag glass tag-{side_for(seen.bank, session.framing).name}">
    <small>{shore.name(seen.bank)}</small>
    <strong><Dot occupant={seen.occupant}/>{occupants.title(seen.occupant)}</strong>
    <span class="food">"{seen.food}% of food"</span>
    <span class="ducks">"{seen.ducks}% of ducks"</span>
    <Trend food={seen.food_history} ducks={seen.duck_history}/>
  </div>
}

// A tag goes where it hides little water, and keeps clear of the panels in the corners. That's
// along the shore, unless it's at an end of the lake and the window has room beyond that.
fn side_for(bank: Bank, framing: Framing) -> Side {
  at = shore.terrace(bank)
  if abs(at.x) < shore.radii.x * 0.6 { return side_toward(framing.turn(vec2(-at.x, 0))) }
  room = framing.window.x / 2 - (abs(at.x) + shore.terrace_radius) * framing.pixels_per_foot()
  side_toward(if room > tag_pixels { vec2(at.x, 0) } else { framing.turn(vec2(0, at.y)) })
}

fn side_toward(way: Vec2) -> Side {
  if abs(way.x) > abs(way.y) {
    if way.x < 0 { :left } else { :right }
  } else {
    if way.y < 0 { :above } else { :below }
  }
}
