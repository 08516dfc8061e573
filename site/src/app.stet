import browser
import ./art/brush { brush_for }
import ./art/grounds { draw_grounds }
import ./art/landmarks { draw_landmark }
import ./art/overlook { board_width, place_of }
import ./plazas { Landmark, site_of }

fn paint(canvas: HTMLCanvasElement) {
  brush = brush_for(canvas, board_width) else return
  draw_grounds(brush, :noon)
  for landmark in Landmark.all {
    place = place_of(site_of(:noon, landmark))
    brush.standing_at(place.on_board(), place.unit(), () => draw_landmark(brush, landmark))
  }
}

view Page() {
  <canvas
    width="900"
    height="700"
    role="img"
    aria-label="The plaza"
    on.mount={paint(element)}
  ></canvas>
}
