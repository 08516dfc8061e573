import browser
import ./art/board_picture { board_cast, draw_cast, draw_ground }
import ./art/brush { brush_for }
import ./art/overlook { board_width }
import ./game { Game }

fn paint(canvas: HTMLCanvasElement) {
  brush = brush_for(canvas, board_width) else return
  draw_ground(brush, Game(:noon))
  draw_cast(brush, board_cast(Game(:noon)))
}

view Page() {
  <canvas
    width="900"
    height="700"
    role="img"
    aria-label="The plaza"
    on.mount={paint(element)}
  ></canvas>
}
