// Helpers for tests that look at the picture, and tell its colors apart.
import math { tau }
import shading { Vec2, direction, sqrt, vec2 }
import test_tabs { BrowserTab, TestColor, css, wait }
import lake/shore { Bank }
import ./tabs { pixel_of }

pub fn draw(tab: BrowserTab) {
  tab.set_gpu_drawing(true)
  wait(100ms)
  tab.set_gpu_drawing(false)
}

pub fn color_of(tab: BrowserTab, place: Vec2) -> TestColor {
  (x, y) = pixel_of(place)
  tab.color_at(css("canvas"), x, y)
}

// The colors of places that are spread evenly over a circle, like the seeds of a sunflower.
pub fn colors_around(tab: BrowserTab, center: Vec2, radius: F32, count: Size) -> List<TestColor> {
  List.filled_by(count, k => {
    color_of(tab, center + direction(F32(k) * 2.4) * (sqrt(F32(k) / F32(count)) * radius))
  })
}

pub fn colors_on_circle(
  tab: BrowserTab,
  center: Vec2,
  radius: F32,
  count: Size,
) -> List<TestColor> {
  List.filled_by(count, k => color_of(tab, center + direction(F32(k) / F32(count) * tau) * radius))
}

// The color of a bank's ring, a share of the way round it.
pub fn on_ring(tab: BrowserTab, bank: Bank, radius: F32, share: F32) -> TestColor {
  color_of(tab, shore.terrace(bank) + vec2(0, -radius).rotate(direction(share * tau)))
}

pub fn is_water(color: TestColor) -> Bool { color.b > color.r + 30 and color.g > color.r + 20 }

pub fn is_grass(color: TestColor) -> Bool { color.g > color.r + 10 and color.g > color.b + 25 }

// The water is bluer than it's red, even in the shallows, and a reed is not.
pub fn is_reed(color: TestColor) -> Bool { color.g > color.r > color.b + 15 }

pub fn is_firefly(color: TestColor) -> Bool { min(color.r, color.g) > max(230, color.b + 40) }

pub fn is_white(color: TestColor) -> Bool { min(color.r, min(color.g, color.b)) > 195 }

// The marks that are drawn for the viewer are a pure white, unlike the cream of a pushy duck's
// wings.
pub fn is_chalk(color: TestColor) -> Bool { is_white(color) and color.b >= color.r }

pub fn is_brown(color: TestColor) -> Bool { color.r > color.g + 15 and color.g > color.b + 15 }

pub fn is_pea(color: TestColor) -> Bool {
  color.g > 190 and color.g > color.r + 25 and color.b < 100
}

pub fn is_violet(color: TestColor) -> Bool { color.r > color.g and color.b > color.g + 20 }

pub fn is_green(color: TestColor) -> Bool { color.g > color.r + 30 and color.g > color.b + 15 }

pub fn is_gold(color: TestColor) -> Bool {
  min(color.r, color.g) > color.b + 20 and (color.r - color.g).abs() < 45
}

pub fn is_stone(color: TestColor) -> Bool {
  color.b > 140 and color.b < color.g < color.r < color.b + 40
}

pub fn is_dark(color: TestColor) -> Bool { max(color.r, max(color.g, color.b)) < 90 }

pub fn is_coral(color: TestColor) -> Bool { color.r > color.g + 90 and color.r > color.b + 90 }

pub fn is_mint(color: TestColor) -> Bool { color.g > color.b + 20 and color.b > color.r + 60 }

pub fn is_sky_blue(color: TestColor) -> Bool { color.b > 190 and color.b > color.r + 80 }
