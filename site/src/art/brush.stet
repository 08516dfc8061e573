// Plain shapes on a canvas.
import browser
import math { tau }

pub type Point = (F64, F64)

pub data Brush { pen: CanvasRenderingContext2D }

// Clears a canvas, and scales its drawing so that it's `width` units across.
pub fn brush_for(canvas: HTMLCanvasElement, width: F64) -> Brush? {
  pen = try canvas.get_context("2d")
  pen.reset_transform()
  pen.clear_rect(0, 0, canvas.width, canvas.height)
  pen.scale(F64(canvas.width) / width, F64(canvas.width) / width)
  pen.line_cap = :round
  pen.line_join = :round
  Brush { pen }
}

// Draws something that stands at `foot`. Inside `draw`, that's the origin and y points up.
pub fn Brush.standing_at(self, foot: Point, scale: F64, draw: fn()) {
  @pen.save()
  @pen.translate(foot.0, foot.1)
  @pen.scale(scale, -scale)
  draw()
  @pen.restore()
}

pub fn Brush.faded(self, opacity: F64, draw: fn()) {
  @pen.save()
  @pen.global_alpha = @pen.global_alpha * opacity
  draw()
  @pen.restore()
}

pub fn Brush.fill(self, color: Str) {
  @pen.fill_style = color
  @pen.fill()
}

pub fn Brush.stroke(self, color: Str, width: F64) {
  @pen.stroke_style = color
  @pen.line_width = width
  @pen.stroke()
}

pub fn Brush.box(self, color: Str, x: F64, y: F64, width: F64, height: F64) {
  @pen.fill_style = color
  @pen.fill_rect(x, y, width, height)
}

// Fills the picture's width with bands that go from one color to another, as on a travel poster.
pub fn Brush.wash(self, colors: (Str, Str), top: F64, bottom: F64, width: F64) {
  bands = 12
  @box(colors.0, 0.0, top, width, bottom - top)
  for band in 1..bands {
    y = top + (bottom - top) * F64(band) / F64(bands)
    @faded(1.0 / F64(bands - band), () => @box(colors.1, 0.0, y, width, bottom - y))
  }
}

pub fn Brush.oval(self, color: Str, x: F64, y: F64, radius_x: F64, radius_y: F64) {
  @pen.begin_path()
  @pen.ellipse(x, y, radius_x, radius_y, 0, 0, tau)
  @fill(color)
}

pub fn Brush.disc(self, color: Str, x: F64, y: F64, radius: F64) {
  @oval(color, x, y, radius, radius)
}

// The upper half of an oval, where y points up.
pub fn Brush.mound(self, color: Str, x: F64, y: F64, radius: F64, height: F64) {
  @pen.begin_path()
  @pen.ellipse(x, y, radius, height, 0, 0, tau / 2.0)
  @fill(color)
}

// A doorway with a round top, where y points up.
pub fn Brush.arch(self, color: Str, x: F64, y: F64, width: F64, height: F64) {
  radius = width / 2.0
  @trace([(x - radius, y), (x + radius, y)])
  @pen.arc(x, y + height - radius, radius, 0, tau / 2.0)
  @fill(color)
}

fn Brush.trace(self, points: [Point]) {
  @pen.begin_path()
  for point in points { @pen.line_to(point.0, point.1) }
}

pub fn Brush.polygon(self, color: Str, points: [Point]) {
  @trace(points)
  @pen.close_path()
  @fill(color)
}

pub fn Brush.line(self, color: Str, width: F64, points: [Point]) {
  @trace(points)
  @stroke(color, width)
}

pub fn Brush.write(self, color: Str, font: Str, text: Str, center: Point) {
  @pen.font = font
  @pen.text_align = :center
  @pen.text_baseline = :middle
  @pen.fill_style = color
  @pen.fill_text(text, center.0, center.1)
}
