// The plaza's canvas. Real buttons lie over its stones, so that it works by keyboard and by ear.
import browser
import icons { Icon }
import ../art/board_picture { board_cast, draw_cast, draw_figure, draw_ground, draw_over_cast }
import ../art/brush { Brush }
import ../art/cast { Figure, cast_between }
import ../art/grounds { draw_footing, draw_route, fill_stone }
import ../art/overlook { Place, board_height, board_width, place_of }
import ../art/tags { Tag, place_tags, tag_growth, tail_ems }
import ../crowd { Person, Role }
import ../ideas { Idea }
import ../play
import ../routes { route_between }
import ../save
import ../selection
import ../stones { Stone }
import ../words
import ./easel { Easel, glide, glide_ms }
import ./mark { Mark }
import ./move_button { MoveButton, button_id_of }

pub view Board() {
  live figures = glide(
    board_cast(play.game),
    (from, to, progress) => cast_between(from, to, play.game.scene, progress),
    // A dash is up to twice as long as a walk.
    length_ms: if play.outing.moves.last() is some(:photobomb(_)) {
      2.0 * glide_ms
    } else {
      glide_ms
    },
  )

  var pixels_across = board_width
  live tags = place_tags(play.game, board_cast(play.game), @pixels_across)

  fn watch(element: HTMLDivElement) {
    ResizeObserver(_ => @pixels_across = F64(element.client_width)).observe(element)
  }

  <div class="board {play.game.turn.name}" tabindex="-1" on.mount={watch(element)}>
    <Easel
      subject={(@figures.shown, play.preview, selection.picked)}
      width={board_width}
      height={board_height}
      label={words.describe_scene(play.game.scene)}
      on.paint={paint(value, @figures.shown)}
    />
    if save.is_lost {
      <p class="alert warning" role="alert">
        "Your saved game couldn't be read, so this is a new one."
      </p>
    }
    if play.can_move {
      for role in Role.all { <Member role={role} tag={@tags[Int(role)]}/> }
    }
  </div>
}

fn paint(brush: Brush, figures: [Figure]) {
  draw_ground(brush, play.preview)
  if selection.picked is some(role) {
    fill_stone(brush, "#fffaf0", play.game.scene.crowd.stone_of(Person(play.game.turn, role)))
  }

  draw_cast(brush, figures)
  if selection.picked is some(role) {
    draw_over_cast(brush, figures, () => paint_reach(brush, role))
  }

  if play.tried_idea?.move is some(:photobomb(dash)) {
    start = play.game.scene.crowd.stone_of(Person(play.game.turn, dash.role))
    route = route_between(play.preview.scene, start, dash.to) else panic("a photobomb has a route")
    draw_over_cast(brush, figures, () => draw_route(brush, route))
  }

  // A ghost stands where the move that's being tried would end.
  trip = play.tried_idea?.move.trip() else return
  for ghost in board_cast(play.preview) {
    if ghost.place == place_of(trip.to) { brush.faded(0.65, () => draw_figure(brush, ghost)) }
  }
}

fn paint_reach(brush: Brush, role: Role) {
  for idea in play.ideas {
    if idea.move is :walk(walk) and walk.role == role and idea.merit() == :stroll {
      draw_footing(brush, walk.to, if idea.prepares is none { "white" } else { "#ffc93c" })
    }
  }
}

pub fn member_id_of(role: Role) -> HtmlName { "member-{role.name}" }

// One of the group that's to move, and once they're picked, the stones that they can go to.
view Member(role: Role, tag: Tag) {
  person = Person(play.game.turn, role)
  stone = play.game.scene.crowd.stone_of(person)
  is_resting = play.game.tour(person.side).resting == role
  box = box_of(stone)

  <button
    id={member_id_of(role)}
    class="plain stone member"
    style.left="{box.left}%"
    style.top="{box.top}%"
    style.width="{box.width}%"
    style.height="{box.height}%"
    aria-label={person.name()}
    aria-pressed={selection.picked == role}
    disabled={is_resting}
    on.click={play.pick(role)}
  >
    <NameTag tag={tag} stone={stone}>
      if is_resting { <Icon name={icons.pause}/> }
      {person.name()}
    </NameTag>
  </button>
  if selection.picked != role { return }

  cast = board_cast(play.game)

  for idea in play.ideas key idea.move {
    if idea.move.trip() is some(trip) and trip.role == role {
      <Destination idea={idea} stone={trip.to} face_offset={offset_of_face_before(trip.to, cast)}/>
    }
  }
}

view Destination(idea: Idea, stone: Stone, face_offset: F64?) {
  box = box_of(stone)
  is_photobomb = idea.move is :photobomb(_)

  <MoveButton
    move={idea.move}
    id={button_id_of(idea.move)}
    class="plain stone destination"
    class.face-on-left={face_offset is some(offset) and offset < 0.0}
    class.face-on-right={face_offset is some(offset) and offset >= 0.0}
    style.left="{box.left}%"
    style.top="{box.top}%"
    style.width="{box.width}%"
    style.height="{box.height}%"
    aria-label={words.name_move(play.game.turn, idea.move)}
    aria-description={if is_photobomb { "photobomb" } else { none }}
  >
    <Mark merit={idea.merit()} is_photobomb={is_photobomb}/>
  </MoveButton>
}

// It's laid out from the middle of the front edge of its stone's button.
view NameTag(tag: Tag, stone: Stone, children: view()) {
  x = place_of(stone).on_board().0
  y = (place_of(stone) + Place(0.0, 0.5)).on_board().1
  (width, height) = (tag.box.width, tag.box.height)
  percent = 100.0 / board_width

  <span
    class="name-tag {tag.perch.name}"
    style.margin-left="{(tag.box.x - width / 2.0 - x) * percent}cqw"
    style.margin-top="{(tag.box.y - height / 2.0 - y) * percent}cqw"
    style.width="{width * percent}cqw"
    style.height="{height * percent}cqw"
    style.font-size="{tag.font_size * percent}cqw"
    style.--growth={tag_growth}
    style.--tail="{tail_ems}em"
  >
    children()
  </span>
}

// How far right of a stone's middle the face is, if someone stands just before that stone.
fn offset_of_face_before(stone: Stone, cast: [Figure]) -> F64? {
  figure = try cast.first_where(it => it.place == place_of(stone) + Place(0.0, 1.0))
  (try figure.face_on_board()).0 - place_of(stone).on_board().0
}

// Where a stone's button lies, in percent of the board's width and height.
data StoneBox { left: F64, top: F64, width: F64, height: F64 }

fn box_of(stone: Stone) -> StoneBox {
  middle = place_of(stone)
  left = (middle - Place(0.5, 0.0)).on_board().0 * 100.0 / board_width
  right = (middle + Place(0.5, 0.0)).on_board().0 * 100.0 / board_width
  top = (middle - Place(0.0, 0.5)).on_board().1 * 100.0 / board_height
  bottom = (middle + Place(0.0, 0.5)).on_board().1 * 100.0 / board_height
  StoneBox { left, top, width: right - left, height: bottom - top }
}
