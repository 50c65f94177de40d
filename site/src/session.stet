// What the viewer has chosen, which the stage and the panels share.
import shading { Vec2, vec2 }
import ./picture/framing { Framing }
import ./picture/rect { Rect }
import ./record { Entry }
import ./report { Report }
import ./world { Order }

pub table Pace | speed: F32 {
  paused       | 0
  normal       | 1
  fast         | 4
}

// Someone who has asked for less motion finds the ducks still, and can start them when they like.
pub var pace: Pace = if Window.matches_media("(prefers-reduced-motion: reduce)") {
  :paused
} else {
  :normal
}

pub var framing = Framing()
pub var figures: Report? = none
pub var entries: List<Entry> = []
pub var is_help_open = false
pub var is_experiment_open = false
pub var is_record_open = false
var orders: List<Order> = []

// The stage carries an order out before its next frame, even while the ducks are paused.
pub fn order(wish: Order) { @orders.push(wish) }

pub fn take_orders() -> List<Order> {
  if @orders.is_empty() { [] } else { replace(edit @orders, []) }
}

pub fn publish(latest: Report) { @figures = latest }

pub fn publish_entries(take latest: List<Entry>) { @entries = latest }

pub fn show_help(is_open: Bool) { @is_help_open = is_open }

pub fn show_experiment(is_open: Bool) { @is_experiment_open = is_open }

pub fn show_record(is_open: Bool) { @is_record_open = is_open }

pub fn set_pace(chosen: Pace) { @pace = chosen }

pub fn resize(window: Vec2, panels: [Rect], record: Rect?) {
  @framing.resize(window, panels, record: record)
}

// Nothing can fly while the ducks are paused, so a throw starts them again.
pub fn throw_at(aim: Vec2) {
  if @pace == :paused { @pace = :normal }
  order(:start_throwing(aim))
}

pub fn throw_once_at(aim: Vec2) {
  throw_at(aim)
  order(:stop_throwing)
}

pub fn drag_view(from: Vec2, to: Vec2, factor: F32) { @framing.drag(from, to, factor) }

pub fn zoom_by(factor: F32) {
  drag_view(@framing.view_size / 2, @framing.view_size / 2, factor)
}

// Moves the view by a tenth of the window, in one of the window's directions.
pub fn look_toward(way: Vec2) { drag_view(@framing.window * way / 10, Vec2.zero(), 1) }

// Keeps a moving duck in view. With the whole park showing, there's nowhere to glide to.
pub fn glide_toward(place: Vec2, seconds: F32) {
  if @framing.is_zoomed_in() { @framing.look_at(@framing.center.mix(place, seconds * 3)) }
}

// Follows a duck from somewhere near the middle of the view.
pub fn follow_any_duck() {
  offset = vec2(F32(Random.below(61) - 30), F32(Random.below(61) - 30)) / 100
  order(:follow_duck_near(@framing.to_park(@framing.view_size * (offset + 0.5))))
}
