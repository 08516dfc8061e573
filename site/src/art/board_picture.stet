// The plaza from above, with everyone in it.
import browser
import math { tau }
import ../crowd { Side }
import ../framing { Framing, framing_for }
import ../game { Game }
import ../plazas { Landmark, site_of }
import ../stones { paving }
import ./brush { Brush }
import ./cast { Figure, cast_of }
import ./grounds { draw_grounds, fill_stone }
import ./landmarks { lens_height }
import ./overlook { board_height, board_width, place_of }
import ./people { color_of, face_radius }
import ./town { light_of }

pub fn board_cast(game: Game) -> List<Figure> { cast_of(game.scene, lined_up_framings(game)) }

fn lined_up_framings(game: Game) -> List<Framing> {
  Side.all.map(side => framing_for(game, side)).filter(framing => framing.is_lined_up())
}

// Draws the ground, with the lines of sight of the shots that are lined up in `game`.
pub fn draw_ground(brush: Brush, game: Game) {
  light = light_of(game.scene.plaza)
  draw_grounds(brush, light)
  for landmark in Landmark.all {
    fill_stone(brush, light.lawn.1, site_of(game.scene.plaza, landmark))
  }

  for framing in lined_up_framings(game) { draw_sight(brush, framing) }
}

// Tints the stones that a shot can be spoiled from, and draws its ray from the lens to the top.
fn draw_sight(brush: Brush, framing: Framing) {
  sight = framing.scene.sight(framing.shot)
  color = color_of(framing.shot.side)
  is_clear = framing.verdict is :perfect | :taken
  brush.faded(if is_clear { 0.3 } else { 0.13 }, () => {
    for stone in paving.filter(it => sight.crosses(it)) { fill_stone(brush, color, stone) }
  })

  lens = place_of(sight.camera).on_board(lens_height)
  top = place_of(sight.target).on_board(lens_height + F64(framing.shot.landmark.height))
  if is_clear {
    brush.polygon("rgb(255 255 255 / 0.3)", [lens, top, place_of(sight.target).on_board()])
  } else {
    brush.pen.set_line_dash([3, 9])
  }

  brush.line(color, 2.5, [lens, top])
  brush.pen.set_line_dash(List<F64>())
}

pub fn draw_cast(brush: Brush, figures: [Figure]) {
  for figure in figures.sorted_by(it => it.place.y) {
    brush.faded(
      if hides_someone(figure, figures) { 0.6 } else { 1.0 },
      () => draw_figure(brush, figure),
    )
  }
}

// Draws something in front of the cast, but lets their faces show through it.
pub fn draw_over_cast(brush: Brush, figures: [Figure], draw: fn()) {
  brush.faded(0.3, draw)
  brush.pen.save()
  for figure in figures {
    (x, y) = figure.face_on_board() else continue
    radius = face_radius * figure.place.unit()

    // The hole leaves out the top of the head, which is under a hat.
    brush.pen.begin_path()
    brush.pen.ellipse(x, y + 0.3 * radius, radius, 0.75 * radius, 0, 0, tau)
    brush.pen.close_path()
    brush.pen.rect(0, 0, board_width, board_height)
    brush.pen.clip(:evenodd)
  }

  draw()
  brush.pen.restore()
}

pub fn draw_figure(brush: Brush, figure: Figure) {
  brush.standing_at(
    figure.place.on_board(figure.hop),
    figure.place.unit(),
    () => figure.draw(brush),
  )
}

fn hides_someone(figure: Figure, figures: [Figure]) -> Bool {
  figure.subject is :landmark(_) and figures.any(other => {
    gap = figure.place - other.place
    other.subject is :person(_, _) and gap.x.abs() < 0.5 and 0.0 < gap.y < 2.5
  })
}
