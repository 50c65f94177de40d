// Tells what a press or a click has landed on, by the page's classes.
import browser

// The menu widget lays this clear sheet over the page while a menu is open. style.css names it too.
const menu_sheet = ".floating-backdrop"

// A panel's button needs the class `closer` if it closes the panel. A dialog's or a menu's doesn't,
// since no press can reach the water until that has closed.
const closers = ".closer, dialog button, [role=menu] button"

pub fn is_terrace_or_sheet(press: browser.PointerEvent) -> Bool {
  press.target?.as<Element>()?.closest(".terrace, {menu_sheet}") is not none
}

// It's on a button or an item that closes a dialog, a menu or a panel.
pub fn is_closer(click: browser.PointerEvent) -> Bool {
  target = click.target?.as<Element>() else return false

  // While a menu is open, a click on any other button lands on the sheet round it, and closes it.
  if target.matches(menu_sheet) {
    return document.elements_from_point(click.client_x, click.client_y)
      .any(under => under.matches("button"))
  }

  target.closest(closers) is not none
}
