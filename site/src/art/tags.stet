// Where the name tags go, so that every face shows and each tag is plainly its own person's. Each
// tag tries many places, and takes the one whose `Faults` are least.
import ../crowd { Person, Role }
import ../game { Game }
import ../stones { Stone }
import ./brush { Point }
import ./cast { Figure }
import ./overlook { Place, board_width, place_of }
import ./people { face_radius }

// How much a tag is enlarged when its person is picked, and how many ems a tail sticks out of it.
// The view hands both to style.css.
pub const tag_growth = 1.15
pub const tail_ems = 0.4

// A tag's size in ems. Text isn't measured, so each letter is given room for a fairly wide one.
const letter_ems = 0.65
const padding_ems = 0.9
const resting_icon_ems = 1.2
const height_ems = 1.4

// The font is this share of the board's width, unless that would be too small to read.
const font_share = 0.0165
const least_font_pixels = 9.0

// In a tight huddle on a phone, there may only be room for a smaller tag.
const font_scales = [1.0, 0.8]

// How far a tag at the feet or on the chest may slide sideways, as a share of its width.
const slides = [0.0, -0.15, 0.15, -0.3, 0.3]

// How far down a tag beside someone may go, in eighths of the way from their face at 0 to their
// feet at 8. The earlier of two equal places is taken, so these begin at the shoulders, where a
// tail looks best, and end above the head and below the feet.
const eighths_down = [2, 3, 1, 4, 0, 5, 6, 7, 8, -1, 9, -2, 10, -3, 11, -4, 12]

// The room for a mark, in units of height. It's as wide as the spot that draw_footing paints, and a
// little higher, as a badge is.
const mark_width = 2.7
const mark_height = 2.0

// A mark is hidden once more than this share of it is under a tag.
const most_of_a_mark_covered = 1.0 / 3.0

// Lying over someone else's body is this many times as untidy as lying over a mark.
const body_weight = 4.0

// A rectangle on the board, by its middle.
pub data Patch { x: F64, y: F64, width: F64, height: F64 }

// How much of this patch lies over another, from 0 to 1.
fn Patch.share_over(self, other: Patch) -> F64 {
  across = min(@x + @width / 2.0, other.x + other.width / 2.0)
    - max(@x - @width / 2.0, other.x - other.width / 2.0)
  down = min(@y + @height / 2.0, other.y + other.height / 2.0)
    - max(@y - @height / 2.0, other.y - other.height / 2.0)
  max(across, 0.0) * max(down, 0.0) / (@width * @height)
}

// Where a tag is on its person. Being off center is untidy too, so the sides come after the chest.
pub table Perch | untidiness: F64 {
  feet          | 0.0
  chest         | 0.4
  left          | 0.0
  right         | 0.0
  overhead      | 0.9
}

// `box` is what a tag takes up while its person isn't picked.
pub data Tag { perch: Perch, box: Patch, font_size: F64 }

// What it takes up once it has grown.
fn Tag.room(self) -> Patch {
  Patch { ..@box, width: @box.width * tag_growth, height: @box.height * tag_growth }
}

fn grown_tail(font_size: F64) -> F64 { tail_ems * tag_growth * font_size }

// Its room, and that of any tail that points at its person.
fn Tag.extent(self) -> Patch {
  (room, tail) = (@room(), grown_tail(@font_size))
  match @perch {
    :feet | :chest => room
    :left => Patch { ..room, x: room.x + tail / 2.0, width: room.width + tail }
    :right => Patch { ..room, x: room.x - tail / 2.0, width: room.width + tail }
    :overhead => Patch { ..room, y: room.y + tail / 2.0, height: room.height + tail }
  }
}

// What there is of someone for a tag to keep clear of.
data Outline { person: Person, face: Patch, body: Patch }

// A landmark has none.
fn outline_of(figure: Figure) -> Outline? {
  :person(person, _) = figure.subject else return none
  (x, y) = try figure.face_on_board()
  size = 2.0 * face_radius * figure.place.unit()
  feet = figure.place.on_board().1

  // The face has a thin margin, and the body is a little wider than it, to take in the arms.
  Outline {
    person,
    face: Patch { x, y, width: size + 1.0, height: size + 1.0 },
    body: Patch { x, y: (y + feet) / 2.0, width: 1.3 * size, height: feet - y },
  }
}

// How far the middle of a patch is from the line between someone's face and their feet.
fn Outline.gap_to(self, patch: Patch) -> F64 {
  (patch.x - @body.x).hypot(max((patch.y - @body.y).abs() - @body.height / 2.0, 0.0))
}

fn Outline.is_level_with(self, patch: Patch) -> Bool {
  (patch.y - @body.y).abs() <= (@body.height + @face.height) / 2.0
}

// The places that someone's tag could go, if it's so many ems wide.
fn tags_for(stone: Stone, own: Outline, ems: F64, font_size: F64) -> List<Tag> {
  (width, height) = (ems * font_size, height_ems * font_size)
  (grown_width, grown_height) = (width * tag_growth, height * tag_growth)
  tail = grown_tail(font_size)
  (face, body) = (own.face, own.body)

  // How far a grown tag's middle has to be from the face's to just clear it, and from the body's.
  off_face = (face.height + grown_height) / 2.0 + 0.5
  off_body = (body.width + grown_width) / 2.0

  (stone_x, stone_front) = (place_of(stone) + Place(0.0, 0.5)).on_board()
  var spots: List<(Perch, Point)> = [(:overhead, (face.x, face.y - off_face - tail))]
  for slide in slides {
    spots.push((:feet, (stone_x + slide * grown_width, stone_front - height / 2.0)))
    spots.push((:chest, (face.x + slide * grown_width, face.y + off_face)))
  }

  for eighths in eighths_down {
    y = face.y + body.height * F64(eighths) / 8.0
    spots.push((:left, (face.x - off_body - tail, y)))
    spots.push((:right, (face.x + off_body + tail, y)))
  }

  spots.map(((perch, (x, y))) => Tag { perch, box: Patch { x, y, width, height }, font_size })
}

// The spot or the badge on a stone that someone can go to.
fn mark_on(stone: Stone) -> Patch {
  (x, y) = place_of(stone).on_board()
  unit = place_of(stone).unit()
  Patch { x, y, width: mark_width * unit, height: mark_height * unit }
}

// What may be wrong with a tag's place, worst first. Two places are compared by the first field in
// which they differ, so any one fault outweighs all those below it.
data Faults {
  covers_a_face: Bool,
  covers_a_tag: Bool,
  sticks_out_of_the_board: Bool,
  points_past_its_person: Bool,
  is_nearer_someone_else: Bool,
  hides_a_mark: Bool,
  is_shrunk: Bool,
  untidiness: F64,
}

Faults is Ordered

// The board as it is so far, for the next tag to fit into.
data Layout { outlines: List<Outline>, marks: List<Patch>, tags: List<Tag>, full_font_size: F64 }

fn Layout.faults_of(self, tag: Tag, own: Outline, others: [Outline]) -> Faults {
  (room, extent) = (tag.room(), tag.extent())
  off_center = (room.x - own.body.x).abs() / room.width
  over_bodies = others.sum(other => room.share_over(other.body))
  over_marks = @marks.sum(mark => room.share_over(mark))
  Faults {
    covers_a_face: @outlines.any(someone => extent.share_over(someone.face) > 0.0),
    covers_a_tag: @tags.any(other => room.share_over(other.room()) > 0.0),
    sticks_out_of_the_board: room.x < room.width / 2.0 or room.x > board_width - room.width / 2.0,
    points_past_its_person: tag.perch is :left | :right and not own.is_level_with(room),
    is_nearer_someone_else: others.any(other => other.gap_to(room) < own.gap_to(room)),
    hides_a_mark: @marks.any(mark => mark.share_over(room) > most_of_a_mark_covered),
    is_shrunk: tag.font_size < @full_font_size,
    untidiness: tag.perch.untidiness + off_center + body_weight * over_bodies + over_marks,
  }
}

fn Layout.best_tag_for(self, game: Game, person: Person) -> Tag {
  own = @outlines.first_where(it => it.person == person) else panic("everyone is in the cast")
  others = @outlines.filter(it => it.person != person)
  stone = game.scene.crowd.stone_of(person)
  icon_ems = if game.tour(person.side).resting == person.role { resting_icon_ems } else { 0.0 }
  ems = letter_ems * F64(person.name().size) + padding_ems + icon_ems
  choices = font_scales.flat_map(scale => tags_for(stone, own, ems, scale * @full_font_size))
  choices.min_by(tag => @faults_of(tag, own, others)) else panic("a tag has places to go")
}

// The tags of the group that's to move, in the order of Role.all, on a board that's so many pixels
// across. They allow for the whole group's marks, so that none moves when someone is picked.
pub fn place_tags(game: Game, cast: [Figure], pixels_across: F64) -> List<Tag> {
  var layout = Layout {
    outlines: cast.filter_map(figure => outline_of(figure)),
    marks: game.moves().filter_map(move => move.trip()).map(trip => mark_on(trip.to)),
    tags: [],
    full_font_size: max(least_font_pixels / pixels_across, font_share) * board_width,
  }

  for role in Role.all {
    layout.tags.push(layout.best_tag_for(game, Person(game.turn, role)))
  }

  layout.tags
}
