// Where the name tags go, so that every face shows and each tag is plainly its own person's.
import ../crowd { everyone }
import ../game { Game }
import ../stones { Stone }
import ./brush { Point }
import ./cast { Figure }
import ./overlook { Place, board_width, place_of }
import ./people { face_radius }

// How much style.css enlarges a tag when its person is picked.
pub const tag_growth = 1.15

// How far a tail sticks out of a tag that has grown, in ems.
const tail_length = 0.4 * tag_growth

// A rectangle on the board, by its middle.
pub data Patch { x: F64, y: F64, width: F64, height: F64 }

// How much of this patch lies over another, from 0 to 1.
fn Patch.share_over(self, other: Patch) -> F64 {
  across = min(@x + @width / 2.0, other.x + other.width / 2.0)
    - max(@x - @width / 2.0, other.x - other.width / 2.0)
  down = min(@y + @height / 2.0, other.y + other.height / 2.0)
    - max(@y - @height / 2.0, other.y - other.height / 2.0)
  max(across, 0.0) * max(down, 0.0) / (@width * @height)
}

// Where a tag is on its person. Being off center costs too, so the sides come after the chest.
pub table Perch | cost: F64 {
  feet          | 0.0
  chest         | 0.4
  left          | 0.0
  right         | 0.0
  overhead      | 0.9
}

// `room` is what a tag takes up once it has grown.
pub data Tag { perch: Perch, room: Patch, font_size: F64 }

// Its room, and that of any tail that points at its person.
fn Tag.extent(self) -> Patch {
  tail = tail_length * @font_size
  match @perch {
    :feet | :chest => @room
    :left => Patch { ..@room, x: @room.x + tail / 2.0, width: @room.width + tail }
    :right => Patch { ..@room, x: @room.x - tail / 2.0, width: @room.width + tail }
    :overhead => Patch { ..@room, y: @room.y + tail / 2.0, height: @room.height + tail }
  }
}

// What there is of someone for a tag to keep clear of.
data Outline { face: Patch, body: Patch }

fn outline_of(figure: Figure) -> Outline? {
  (x, y) = try figure.face_on_board()
  size = 2.0 * face_radius * figure.place.unit()
  feet = figure.place.on_board().1
  Outline {
    face: Patch { x, y, width: size + 1.0, height: size + 1.0 },
    body: Patch { x, y: (y + feet) / 2.0, width: 1.3 * size, height: feet - y },
  }
}

// How far the middle of a patch is from the line between someone's face and their feet.
fn Outline.gap_to(self, patch: Patch) -> F64 {
  (patch.x - @body.x).hypot(max((patch.y - @body.y).abs() - @body.height / 2.0, 0.0))
}

fn Outline.is_level_with(self, patch: Patch) -> Bool {
  (patch.y - @body.y).abs() <= (@body.height + @face.height) / 2.0
}

// The places that someone's tag could go, if it's so many ems wide.
fn tags_for(stone: Stone, own: Outline, ems: F64, font_size: F64) -> List<Tag> {
  (width, height) = (ems * font_size * tag_growth, 1.4 * font_size * tag_growth)
  tail = tail_length * font_size
  Outline { face, body } = own
  off_face = (face.height + height) / 2.0 + 0.5
  off_body = (body.width + width) / 2.0
  (stone_x, stone_front) = (place_of(stone) + Place(0.0, 0.5)).on_board()
  var spots: List<(Perch, Point)> = [(:overhead, (face.x, face.y - off_face - tail))]
  for slide in [0.0, -0.15, 0.15, -0.3, 0.3] {
    spots.push((:feet, (stone_x + slide * width, stone_front - 0.7 * font_size)))
    spots.push((:chest, (face.x + slide * width, face.y + off_face)))
  }

  // A tail is best level with the shoulders, so those come first.
  for eighths in [2, 3, 1, 4, 0, 5, 6, 7, 8, -1, 9, -2, 10, -3, 11, -4, 12] {
    y = face.y + body.height * F64(eighths) / 8.0
    spots.push((:left, (face.x - off_body - tail, y)))
    spots.push((:right, (face.x + off_body + tail, y)))
  }

  spots.map(((perch, (x, y))) => Tag { perch, room: Patch { x, y, width, height }, font_size })
}

// The spot or the badge on a stone that someone can go to.
fn mark_on(stone: Stone) -> Patch {
  (x, y) = place_of(stone).on_board()
  Patch { x, y, width: 2.7 * place_of(stone).unit(), height: 2.0 * place_of(stone).unit() }
}

// The tags of the group that's to move, in the order of Role.all, on a board that's so many pixels
// across. They allow for the whole group's marks, so that none moves when someone is picked.
pub fn place_tags(game: Game, cast: [Figure], pixels_across: F64) -> List<Tag> {
  font_size = max(9.0 / pixels_across, 0.0165) * board_width
  outlines = cast.filter_map(figure => outline_of(figure))
  marks = game.moves().filter_map(move => move.trip()).map(trip => mark_on(trip.to))
  var placed = List<Tag>()
  for index, person in everyone {
    if person.side != game.turn { continue }
    own = outlines[index]
    others = outlines.filter(other => other != own)
    stone = game.scene.crowd.stone_of(person)
    icon = if game.tour(person.side).resting == person.role { 1.2 } else { 0.0 }
    ems = 0.65 * F64(person.name().size) + 0.9 + icon

    // In a tight huddle on a phone, there may only be room for a smaller tag.
    choices = [1.0, 0.8].flat_map(scale => tags_for(stone, own, ems, scale * font_size))

    // What may be wrong with a place, worst first.
    best = choices.min_by(tag => {
      room = tag.room
      off_center = (room.x - own.body.x).abs() / room.width
      over_marks = marks.sum(mark => room.share_over(mark))
      over_bodies = others.sum(other => room.share_over(other.body))
      (
        outlines.any(someone => tag.extent().share_over(someone.face) > 0.0),
        placed.any(other => room.share_over(other.room) > 0.0),
        room.x < room.width / 2.0 or room.x > board_width - room.width / 2.0,
        tag.perch is :left | :right and not own.is_level_with(room),
        others.any(other => other.gap_to(room) < own.gap_to(room)),
        marks.any(mark => mark.share_over(room) > 1.0 / 3.0),
        tag.font_size < font_size,
        tag.perch.cost + off_center + 4.0 * over_bodies + over_marks,
      )
    })

    placed.push(best else panic("a tag has places to go"))
  }

  placed
}
