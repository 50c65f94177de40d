// A button over each terrace, to choose who feeds there, with a tag that gives the rings in
// figures.
import icons { Icon }
import shading { Vec2 }
import lake/shore { Bank }
import widgets/menus
import ../layout
import ../people/feeder { Temper }
import ../pointer
import ../pond { Occupant }
import ../report { BankReport }
import ../session
import ./occupants { Dot }
import ./tag_places
import ./trend { Trend }

pub view Banks(banks: [BankReport]) {
  live tagged = banks.filter(has_tag).map(seen => seen.bank)
  live offsets = tag_places.offsets(@tagged, layout.tag_size, layout.in_the_way, session.framing)
  live empty = banks.filter(seen => seen.occupant == :nobody).map(seen => seen.bank)

  for seen in banks {
    <BankButton seen={seen} empty={@empty} tag_offset={@offsets.get(seen.bank)}/>
  }
}

fn has_tag(seen: BankReport) -> Bool {
  seen.occupant != :nobody or seen.shares.ducks > 1 or seen.shares.food_or_zero() > 1
}

// The menu can be a moment behind the pond, so only the menu knows what was checked.
fn choose(seen: BankReport, temper: Temper?) {
  if seen.occupant != Occupant.of(temper) { session.order(:set_feeder(seen.bank, temper)) }
}

view BankButton(seen: BankReport, empty: [Bank], tag_offset: Vec2?) {
  live center = session.framing.to_window(shore.terrace(seen.bank))
  live width = session.framing.pixels_per_foot() * shore.terrace_radius * 2
  live tempers: List<Temper> = [
    :generous,
    :stingy,
    :erratic,
    :steady(seen.occupant.rate() else feeder.first_rate),
  ]
  name = shore.name(seen.bank)

  <div
    class="bank"
    style.left="{@center.x}px"
    style.top="{@center.y}px"
    style.width="{@width}px"
    on.pointermove={pointer.move_on_terrace(event)}
  >
    <menus.Menu
      class="plain terrace"
      aria-label="Who feeds at {name}"
      data-tip={name}
      popup_class="dark"
    >
      view label() {
        if seen.occupant == :nobody { <Icon name={icons.user_round_plus}/> }
      }
      // In a short window, the wheel scrolls this menu and its submenus, and doesn't zoom.
      <div class="choices" role="group" on.wheel={pointer.keep_wheel(event)}>
        for k, temper in @tempers key k {
          <menus.RadioItem
            checked={seen.occupant == :feeder(temper)}
            on.click={choose(seen, temper)}
          >
            <Dot occupant={:feeder(temper)}/>
            <span>{Occupant.feeder(temper).title()}</span>
            <small class="muted">{occupants.habit(temper)}</small>
          </menus.RadioItem>
        }
        <RateMenu seen={seen}/>
        <menus.RadioItem checked={seen.occupant == :nobody} on.click={choose(seen, none)}>
          <Dot occupant={:nobody}/>
          <span>"Nobody"</span>
        </menus.RadioItem>
        if seen.occupant is :feeder(_) { <MoveMenu from={seen.bank} empty={empty}/> }
      </div>
    </menus.Menu>
    if tag_offset is some(offset) { <Tag seen={seen} offset={offset}/> }
  </div>
}

// Picking a rate brings a steady feeder, if the bank doesn't have one.
view RateMenu(seen: BankReport) {
  <menus.Submenu popup_label="Peas a second" popup_class="dark">
    view label() { <span class="dot"></span>"Steady rate" }
    <div class="rates" role="group">
      for rate in feeder.rates {
        <menus.RadioItem
          checked={seen.occupant.rate() == rate}
          on.click={choose(seen, :steady(rate))}
        >
          "{rate}"
        </menus.RadioItem>
      }
    </div>
  </menus.Submenu>
}

view MoveMenu(from: Bank, empty: [Bank]) {
  <menus.Submenu popup_label="Empty terraces" popup_class="dark" disabled={empty.is_empty()}>
    view label() { <span class="dot"></span>"Move to" }
    for to in empty {
      <menus.MenuItem on.click={session.order(:move_feeder(from, to))}>
        {shore.name(to)}
      </menus.MenuItem>
    }
  </menus.Submenu>
}

view Tag(seen: BankReport, offset: Vec2) {
  <div class="tag glass" style.margin-left="{offset.x}px" style.margin-top="{offset.y}px">
    <small>{shore.name(seen.bank)}</small>
    <strong>
      <Dot occupant={seen.occupant}/>
      {seen.occupant.title()}
      if seen.occupant.rate() is some(rate) { <span class="rate">" {rate}"<span>"/s"</span></span> }
    </strong>
    <span class="food">"{seen.shares.food_or_zero()}% of food"</span>
    <span class="ducks">"{seen.shares.ducks}% of ducks"</span>
    <Trend history={seen.history}/>
  </div>
}
