// The landmarks, each standing on the origin with y pointing up.
import browser
import ../plazas { Landmark }
import ./brush { Brush }

// The rules measure heights from the lenses, which are this far above the ground.
pub const lens_height = 1.0

const marble = "#fbf3e0"
const ledge = "#d9c7a3"
const recess = "#8d7658"
const shade = "rgb(90 60 40 / 0.14)"
const gold = "#f2b632"

// How far right of its foot a landmark is touched. A viewfinder puts that point in its middle.
pub table touch_offset(landmark: Landmark) -> F64 {
  :tower  => 2.5
  :statue => 1.5
  _       => 0.0
}

pub fn draw_landmark(brush: Brush, landmark: Landmark) {
  match landmark {
    :tower => draw_tower(brush)
    :dome => draw_dome(brush)
    :obelisk => draw_obelisk(brush)
    :statue => draw_statue(brush)
    :fountain => draw_fountain(brush)
  }
}

// A course of stone, centered and shaded on its right.
fn draw_course(brush: Brush, color: Str, bottom: F64, width: F64, height: F64) {
  brush.box(color, -width / 2.0, bottom, width, height)
  brush.box(shade, width * 0.22, bottom, width * 0.28, height)
}

fn draw_arcade(brush: Brush, bottom: F64, width: F64, height: F64, arches: Int) {
  draw_course(brush, marble, bottom, width, height)
  spacing = width * 0.94 / F64(arches)
  for index in 0..arches {
    x = (F64(index) - F64(arches - 1) / 2.0) * spacing
    brush.arch(recess, x, bottom + 0.12, spacing * 0.58, height * 0.68)
  }

  draw_course(brush, ledge, bottom + height - 0.18, width + 0.3, 0.18)
}

fn draw_tower(brush: Brush) {
  brush.pen.save()
  brush.pen.rotate(-0.1)
  draw_arcade(brush, 0.1, 3.2, 2.3, 4)
  for floor in 0..6 { draw_arcade(brush, 2.4 + F64(floor) * 1.53, 3.1, 1.53, 6) }
  draw_arcade(brush, 11.58, 2.2, 1.6, 3)
  brush.pen.restore()
  draw_course(brush, ledge, -0.1, 3.8, 0.45)
}

fn draw_dome(brush: Brush) {
  draw_arcade(brush, 0.0, 4.6, 3.0, 4)
  draw_arcade(brush, 3.0, 4.5, 1.7, 9)
  draw_arcade(brush, 4.7, 4.2, 1.4, 5)
  for radius in [2.15, 1.45, 0.55] {
    brush.mound("#cf6a3e", 0.0, 6.1, radius, 3.2)
    brush.stroke(marble, 0.1)
  }

  draw_arcade(brush, 9.2, 0.9, 0.95, 2)
  brush.polygon("#cf6a3e", [(-0.55, 10.15), (0.55, 10.15), (0.0, 10.7)])
  brush.disc(gold, 0.0, 10.78, 0.22)
}

fn draw_obelisk(brush: Brush) {
  draw_course(brush, ledge, 0.0, 3.0, 0.5)
  draw_course(brush, marble, 0.5, 2.1, 1.3)
  draw_course(brush, ledge, 1.8, 2.4, 0.25)
  brush.polygon("#dd9d86", [(-0.8, 2.05), (0.8, 2.05), (0.5, 9.0), (-0.5, 9.0)])
  brush.polygon(gold, [(-0.5, 9.0), (0.5, 9.0), (0.0, 10.0)])
  brush.polygon(shade, [(0.35, 2.05), (0.8, 2.05), (0.5, 9.0), (0.0, 10.0), (0.2, 9.0)])
  for index in 0..4 {
    y = 2.7 + F64(index) * 1.5
    brush.oval("#a8654f", -0.15, y, 0.16, 0.24)
    brush.line("#a8654f", 0.08, [(-0.38, y + 0.6), (-0.15, y + 0.9), (0.08, y + 0.6)])
  }
}

fn draw_statue(brush: Brush) {
  bronze = "#4fa391"
  dark_bronze = "#32796d"
  draw_course(brush, ledge, 0.0, 3.2, 0.5)
  draw_course(brush, marble, 0.5, 2.4, 2.2)
  brush.box(gold, -0.6, 1.3, 1.0, 0.6)
  brush.polygon(dark_bronze, [(-0.6, 7.0), (0.3, 7.0), (0.0, 3.6), (-1.45, 3.4)])
  brush.line(bronze, 0.45, [(-0.4, 3.1), (-0.25, 5.0), (0.25, 5.0), (0.6, 4.1), (0.5, 3.1)])
  draw_course(brush, ledge, 2.7, 2.8, 0.35)
  brush.polygon(bronze, [
    (-0.7, 7.0), (0.7, 7.0), (0.45, 5.6), (0.8, 4.5), (-0.75, 4.5), (-0.45, 5.6),
  ])
  brush.line(bronze, 0.38, [
    (-0.6, 5.5), (-1.2, 6.1), (-0.6, 6.85), (0.6, 6.85), (1.3, 7.6), (1.35, 8.5),
  ])
  brush.line(dark_bronze, 0.14, [(0.5, 6.9), (-0.42, 5.6), (0.42, 5.6)])
  brush.oval(bronze, 1.35, 8.65, 0.28, 0.36)
  brush.disc(bronze, 0.0, 7.6, 0.55)
  brush.line(gold, 0.16, [(-0.52, 7.7), (0.0, 7.88), (0.48, 7.92)])
}

fn draw_fountain(brush: Brush) {
  water = "#8fdcf2"
  for reach in [-1.15, -0.65, 0.65, 1.15] { draw_jet(brush, water, 0.0, 4.4, reach, 8.4, 3.5) }
  for side in [-1.0, 1.0] {
    draw_jet(brush, water, side * 1.2, 3.4, side * 1.85, 3.8, 1.0)
  }

  brush.line(water, 0.3, [(0.0, 4.0), (0.0, 6.7)])
  brush.oval("#e6f9ff", 0.0, 6.78, 0.42, 0.22)
  draw_course(brush, marble, 1.0, 0.55, 3.4)
  brush.polygon(marble, [(-1.35, 3.4), (1.35, 3.4), (0.6, 2.7), (-0.6, 2.7)])
  draw_course(brush, ledge, 3.35, 2.8, 0.2)
  brush.oval("#4fb7dc", 0.0, 1.15, 2.1, 0.3)
  draw_arcade(brush, 0.0, 4.2, 1.15, 7)
}

fn draw_jet(brush: Brush, color: Str, x: F64, y: F64, end_x: F64, lift: F64, end_y: F64) {
  brush.pen.begin_path()
  brush.pen.move_to(x, y)
  brush.pen.quadratic_curve_to(x + (end_x - x) * 0.7, lift, end_x, end_y)
  brush.stroke(color, 0.15)
}
