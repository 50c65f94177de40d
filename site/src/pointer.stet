// What a mouse or a finger does on the picture.
import shading { Vec2, vec2 }
import lake/shore
import ./session

var is_throwing = false

pub fn press(event: PointerEvent) {
  aim = place_of(event)
  if event.button != 0 or shore.inland(aim) > 2 { return }
  @is_throwing = true
  session.throw_at(aim)
}

pub fn move(event: PointerEvent) {
  if @is_throwing { session.order(:aim_at(place_of(event))) }
}

pub fn lift() {
  if replace(edit @is_throwing, false) { session.order(:stop_throwing) }
}

fn place_of(event: PointerEvent) -> Vec2 {
  session.framing.to_park(vec2(F32(event.x), F32(event.y)))
}
