// The sky and the houses around the plaza, in each plaza's light.
import random
import ../plazas { Plaza }
import ../stones { Stone }
import ./brush { Brush }

pub table Light | sky: (Str, Str) | cloud: Str | lawn: (Str, Str) | paving: (Str, Str)
    | window: Str {
  noon   | ("#4fa9e4", "#d9f1f7") | "#ffffff" | ("#93bf68", "#6ba255") | ("#f0e0bf", "#e2cda4") | "#6f8d86"
  sunset | ("#8a6bb5", "#ffcf87") | "#ffd9c0" | ("#a3a851", "#6f8a45") | ("#f6d3a4", "#e7bb8a") | "#7d5560"
  night  | ("#121a45", "#4b4b8f") | "#454b87" | ("#2f5557", "#224044") | ("#b0a7bd", "#9b93ae") | "#ffd77a"
}

pub table light_of(plaza: Plaza) -> Light {
  :noon   => :noon
  :sunset => :sunset
  :night  => :night
}

pub fn Light.color_of(self, stone: Stone) -> Str {
  if (stone.x + stone.y) % 2 == 0 { @paving.0 } else { @paving.1 }
}

fn wall_color(light: Light, tint: F64, shading: F64) -> Text {
  match light {
    :noon => "hsl({14.0 + tint * 32.0} 58% {79.0 - shading}%)"
    :sunset => "hsl({350.0 + tint * 40.0} 45% {66.0 - shading}%)"
    :night => "hsl({235.0 + tint * 45.0} 24% {32.0 - shading / 2.0}%)"
  }
}

// A strip of the town repeats after this many units, which is one full turn of a camera.
pub const town_width = 1920.0

const house_width = 48.0
const cloud_spacing = 240.0

// Draws the part of the town from `left` to `right`, standing on y = 0 with y pointing up.
pub fn draw_town(brush: Brush, light: Light, left: F64, right: F64) {
  if light == :night {
    for_each_lot(left, right, 12.0, (x, edit dice) => {
      brush.disc("#fff6d8", x, 70.0 + dice.float() * 330.0, 0.5 + dice.float())
    })
  }

  for_each_lot(left, right, cloud_spacing, (x, edit dice) => {
    draw_cloud(brush, light, x + dice.float() * 120.0, 105.0 + dice.float() * 55.0)
  })

  for_each_lot(left, right, house_width, (x, edit dice) => draw_house(brush, light, x, edit dice))
}

// Each lot has dice of its own, so that it looks the same wherever it's seen from.
fn for_each_lot(left: F64, right: F64, width: F64, draw: fn(F64, edit random.Rng)) {
  lot_at = (left / width).floor().to_int_clamped(-10_000, 10_000)
  lots_shown = ((right - left) / width).to_int_clamped(0, 10_000)
  lots_in_town = (town_width / width).to_int_clamped(1, 10_000)
  for lot in lot_at - 1..=lot_at + lots_shown + 1 {
    var dice = random.stream(7, lot.floor_mod(lots_in_town))
    draw(F64(lot) * width, edit dice)
  }
}

fn draw_cloud(brush: Brush, light: Light, x: F64, y: F64) {
  brush.mound(light.cloud, x - 26.0, y, 22.0, 12.0)
  brush.mound(light.cloud, x, y, 24.0, 22.0)
  brush.mound(light.cloud, x + 28.0, y, 26.0, 13.0)
}

fn draw_house(brush: Brush, light: Light, x: F64, edit dice: random.Rng) {
  floors = dice.between(1, 3)
  top = 24.0 + F64(floors) * 14.0
  right = x + house_width
  tint = dice.float()
  brush.box(wall_color(light, tint, 0.0), x, 0.0, house_width + 0.5, top)
  roof = [(x - 2.0, top), (right + 2.0, top), (right - 7.0, top + 8.0), (x + 7.0, top + 8.0)]
  brush.polygon(wall_color(light, 0.0, 19.0), roof)
  for bay in 0..3 {
    middle = x + 10.0 + F64(bay) * 14.0
    brush.arch(wall_color(light, tint, 17.0), middle, 0.0, 9.0, 15.0)
    for floor in 0..floors {
      if dice.chance(0.8) {
        brush.box(light.window, middle - 2.5, 22.0 + F64(floor) * 14.0, 5.0, 8.0)
      }
    }
  }
}
