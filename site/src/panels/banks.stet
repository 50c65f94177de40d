// A button over each terrace, to choose who feeds there, with a tag that gives the rings in
// figures.
import icons { Icon }
import shading { abs, vec2 }
import lake/shore { Bank }
import widgets/menus
import ../people/feeder { Temper }
import ../picture/framing { Framing }
import ../report { BankReport }
import ../session
import ./occupants { Dot }

type Side = left | right | above | below

pub view BankButton(seen: BankReport) {
  live center = session.framing.to_window(shore.terrace(seen.bank))
  live width = session.framing.pixels_per_foot() * shore.terrace_radius * 2
  name = shore.name(seen.bank)

  <div class="bank" style.left="{@center.x}px" style.top="{@center.y}px" style.width="{@width}px">
    <menus.Menu class="plain terrace" aria-label="Who feeds at {name}" popup_class="dark">
      view label() {
        if seen.occupant == :nobody { <Icon name={icons.user_round_plus}/> }
      }
      for temper in Temper.all {
        <menus.RadioItem
          checked={seen.occupant == :feeder(temper)}
          on.click={session.order(:set_feeder(seen.bank, temper))}
        >
          <Dot occupant={:feeder(temper)}/>
          <span>{occupants.title(:feeder(temper))}</span>
          <small class="muted">{occupants.habit(temper)}</small>
        </menus.RadioItem>
      }
      <menus.RadioItem
        checked={seen.occupant == :nobody}
        on.click={session.order(:set_feeder(seen.bank, none))}
      >
        <Dot occupant={:nobody}/>
        <span>"Nobody"</span>
      </menus.RadioItem>
    </menus.Menu>
    if seen.occupant != :nobody or seen.ducks > 1 or seen.food > 1 { <Tag seen={seen}/> }
  </div>
}

view Tag(seen: BankReport) {
  <div class="tag glass tag-{side_for(seen.bank, session.framing).name}">
    <strong><Dot occupant={seen.occupant}/>{occupants.title(seen.occupant)}</strong>
    <span class="food">"{seen.food}% of food"</span>
    <span class="ducks">"{seen.ducks}% of ducks"</span>
  </div>
}

// A tag goes along the shore, where it hides no water and keeps clear of the panels in the corners.
fn side_for(bank: Bank, framing: Framing) -> Side {
  at = shore.terrace(bank)
  way = framing.turn(if abs(at.x) < shore.radii.x * 0.6 { vec2(-at.x, 0) } else { vec2(0, at.y) })
  if abs(way.x) > abs(way.y) {
    if way.x < 0 { :left } else { :right }
  } else {
    if way.y < 0 { :above } else { :below }
  }
}
