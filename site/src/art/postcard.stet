// A full album on one sheet, to keep or send.
import browser
import ../album { Album }
import ../crowd { Side }
import ../framing { Framing }
import ../shots { Photo }
import ./brush { Brush }
import ./lens { frame_size, lens_for }
import ./people { color_of }

pub const postcard_width = 1140.0
pub const postcard_height = 580.0

pub fn draw_postcard(brush: Brush, side: Side, album: Album) {
  // No test can read the lettering, so it's claimed here and in draw_print.
  claim Brush.write(text: "Greetings from the {side.title}") called

  middle = postcard_width / 2.0
  brush.box(color_of(side), 0.0, 0.0, postcard_width, postcard_height)
  brush.box("#f8efdc", 12.0, 12.0, postcard_width - 24.0, postcard_height - 24.0)
  brush.write(
    color_of(side),
    "bold 48px Georgia, serif",
    "Greetings from the {side.title}",
    (middle, 82.0),
  )
  for index, photo in album.photos {
    brush.pen.save()
    brush.pen.translate(middle + F64(index - 1) * 360.0, 315.0)
    brush.pen.rotate(if index == 1 { 0.03 } else { -0.035 })
    brush.pen.translate(-frame_size / 2.0, -frame_size / 2.0)
    draw_print(brush, photo)
    brush.pen.restore()
  }
}

fn draw_print(brush: Brush, photo: Photo) {
  claim Brush.write(text: photo.shot.landmark.caption) called

  brush.box("rgb(70 45 20 / 0.18)", -11.0, -9.0, frame_size + 28.0, frame_size + 70.0)
  brush.box("white", -14.0, -14.0, frame_size + 28.0, frame_size + 70.0)
  below = (frame_size / 2.0, frame_size + 28.0)
  brush.write("#33282b", "italic 22px Georgia, serif", photo.shot.landmark.caption, below)
  brush.pen.begin_path()
  brush.pen.rect(0, 0, frame_size, frame_size)
  brush.pen.clip()
  lens_for(Framing.of_photo(photo)).draw(brush)
}
