// A duck's body: how it swims, lunges and gulps. Where it wants to be is up to its mind.
pub module

import math { tau }
import random { Rng }
import shading { Vec2, direction, sin, smoothstep }
import ./clock { tick_seconds, ticks_per_second }
import ./mind { Clout, Mind, Prospect }
import ./shore { Bank }

// These speeds are in feet a second.
pub const crossing_speed: F32 = 9
const lunging_speed: F32 = 4.5
const jostling_speed: F32 = 2.2

// A duck follows its bank's peas without weighing the swim while it's this near the edge of their
// crowd, or if it's crossing, while they're this near the place that it paid for.
const following_feet: F32 = 40

// A duck that's left behind keeps about this near to its haunt.
const loafing_feet: F32 = 8

// `size` is a duck's length and `reach` is how far it can peck, both in feet. `gulp_ticks` is how
// long it takes to swallow a pea.
pub table Manner | clout: Clout | size: F32 | reach: F32 | gulp_ticks: Int {
  meek           | 1            | 1.5       | 1.0        | 24
  pushy          | 2            | 1.95      | 1.3        | 15
}

// The crumbs that it can swallow in one look.
fn Manner.appetite(self) -> Size {
  mind.look_seconds * ticks_per_second * mind.crumbs_per_pea / @gulp_ticks
}

// Where a bank's ducks gather: round the place where its peas have been landing.
pub data Patch { center: Vec2, radius: F32, is_fed: Bool }

// `quirk` is a number from 0 to 1 that sets this duck apart in its looks and its timing. `lure` is
// the way to the nearest pea that it can see, and `ate` is the tick of its last catch. `passed_up`
// is the last move that it decided against at this bank, which is only kept to show the viewer.
// `paid_for` is the place that it priced its latest swim to, and `haunt` is where it last was
// while it wasn't left behind.
pub data Duck {
  manner: Manner,
  quirk: F32,
  mind: Mind,
  at: Vec2,
  heading: Vec2,
  paid_for: Vec2,
  haunt: Vec2,
  velocity: Vec2 = Vec2.zero(),
  lure: Vec2? = none,
  is_crossing: Bool = false,
  ate: Int = -1000,
  passed_up: Prospect? = none,
}

// A duck with no `home` is scattered, and belongs to the nearest bank until it finds a better one.
pub fn Duck.new(manner: Manner, home: Bank?, at: Vec2, edit rng: Rng) -> Duck {
  (quirk, turn) = rng.float32_pair()
  bank = home else shore.nearest_bank(at)
  mind = Mind(manner.clout, manner.appetite(), bank, is_scattered: home is none)
  Duck { manner, quirk, mind, at, heading: direction(turn * tau), paid_for: at, haunt: at }
}

pub fn Duck.is_at(self, bank: Bank) -> Bool { @mind.bank == bank and not @is_crossing }

// `patch` is its own bank's.
pub fn Duck.is_left_behind(self, patch: Patch) -> Bool {
  not @is_crossing and (patch.center - @at).length() > patch.radius + following_feet
}

pub fn Duck.can_peck(self, tick: Int) -> Bool { tick - @ate >= @manner.gulp_ticks }

pub fn Duck.notice(edit self, way_to_pea: Vec2) {
  if @lure is some(way) and way.length_squared() < way_to_pea.length_squared() { return }
  @lure = way_to_pea
}

// Moves on by one tick. `shove` is the velocity that its neighbors force on it.
pub fn Duck.swim(edit self, patch: Patch, shove: Vec2, tick: Int) {
  if not @is_left_behind(patch) { @haunt = @at }
  if (@goal(patch) - @at).length() < patch.radius * 0.85 { @is_crossing = false }
  wish = @wish(patch, clock.seconds(tick))
  @lure = none
  @velocity = @velocity.mix(wish + shove, tick_seconds * 4)
  @at = shore.afloat(@at + @velocity * tick_seconds, 0.8)

  // It faces the way that it's trying to go, even while the crowd carries it backward.
  turned = @heading + (wish + @velocity * 0.5) * (tick_seconds * 1.6)
  @heading = turned.normalize() else @heading
}

// The place that it's making for.
fn Duck.goal(self, patch: Patch) -> Vec2 {
  if @is_crossing and (patch.center - @paid_for).length() > following_feet { return @paid_for }
  if @is_left_behind(patch) { @haunt } else { patch.center }
}

// The velocity that it would have if it were alone.
fn Duck.wish(self, patch: Patch, time: F32) -> Vec2 {
  way_home = @goal(patch) - @at
  homeward = way_home.normalize_or_zero()
  weave = sin(time * (0.5 + @quirk * 0.4) + @quirk * 90)
  if @is_crossing {
    // Each bears a little to its right, so that ducks going opposite ways pass in lanes.
    return homeward.rotate(direction(0.16 + weave * 0.14)) * (crossing_speed * (0.9 + @quirk * 0.2))
  }

  // A duck that's left behind snatches what's about, but a trail of peas can't lead it away.
  is_left_behind = @is_left_behind(patch)
  if @lure is some(way) and not (is_left_behind and way_home.length() > loafing_feet) {
    return way.normalize_or_zero() * lunging_speed
  }

  // Where there's no food, the crowd loosens and loafs about.
  room = if is_left_behind {
    loafing_feet
  } else if patch.is_fed {
    patch.radius
  } else {
    patch.radius + 16
  }

  pull = smoothstep(room * 0.7, room * 1.7, way_home.length())
  @heading.rotate(direction(weave * 0.7)) * 0.7 + homeward * (pull * 2 * jostling_speed)
}

// How hard a neighbor, which is `offset` away, shoves this duck. The one with less clout gives way.
pub fn Duck.shove_from(self, other: Duck, offset: Vec2) -> Vec2 {
  overlap = (@manner.size + other.manner.size) * 0.5 - offset.length()
  if overlap <= 0 { return Vec2.zero() }
  give = F32(other.manner.clout) / F32(@manner.clout + other.manner.clout)
  offset.normalize_or_zero() * (overlap * give * -26)
}
