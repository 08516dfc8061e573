// Where each group's camera points, and what's right or wrong with the picture.
import ./crowd { Person, Pose, Side, everyone }
import ./game { Game }
import ./plazas { Landmark }
import ./rulebook
import ./shots { Photo, Scene, Shot }
import ./stones { Sight }

pub type Verdict =
  | taken
  | perfect
  | spoiled(Person)
  | hidden(Landmark)
  | too_high
  | too_low
  | off_line

pub data Framing { scene: Scene, shot: Shot, verdict: Verdict }

pub fn Framing.new(scene: Scene, shot: Shot) -> Framing {
  Framing { scene, shot, verdict: verdict_on(scene, shot) }
}

pub fn Framing.of_photo(photo: Photo) -> Framing {
  Framing { scene: photo.scene, shot: photo.shot, verdict: :taken }
}

pub fn Framing.is_lined_up(self) -> Bool { @scene.is_lined_up(@shot) }

// How many stones it is to the poser and to the landmark, if the poser is on the line between. On a
// slant, both are counted along the longer axis, which keeps their ratio exact.
pub fn distances(scene: Scene, shot: Shot) -> (Int, Int)? {
  claim if result is some((near, far)) {
    0 < near < far and rulebook.poses_at(scene, shot, near, far)
  }

  // They're given whenever the poser is on the line, between its ends.
  spec line = rulebook.sight(scene, shot)
  spec stone = rulebook.place(scene, rulebook.poser(shot))
  claim (result is not none) == (line.across(stone) == 0 and line.passes_over(stone))

  sight = scene.sight(shot)
  poser = scene.crowd.stone_of(shot.poser())
  proof stones.crosses_just_the_stones_under_it(sight, poser)
  if sight.across(poser) != 0 or not sight.crosses(poser) { return none }
  proof steps_keep_the_ratio(
    poser.x - sight.camera.x,
    poser.y - sight.camera.y,
    sight.target.x - sight.camera.x,
    sight.target.y - sight.camera.y,
  )
  (sight.camera.steps_to(poser), sight.camera.steps_to(sight.target))
}

proof fn steps_keep_the_ratio(x: Int, y: Int, dx: Int, dy: Int) {
  spec (near, far) = (max(x.abs(), y.abs()), max(dx.abs(), dy.abs()))

  require y * dx == x * dy and 0 < x * dx + y * dy < dx * dx + dy * dy

  claim 0 < near < far and x * far == dx * near and y * far == dy * near
}

fn verdict_on(scene: Scene, shot: Shot) -> Verdict {
  // A viewfinder agrees with the shutter.
  claim (result == :perfect) == scene.is_perfect(shot)

  // Whatever it blames is at fault. A thing looks as high as its height over its distance.
  claim match result {
    :spoiled(person) => rulebook.is_in_the_way(scene, shot, person)
    :hidden(landmark) => rulebook.hides(scene, shot, landmark)
    :too_high => distances(scene, shot) is some((near, far))
      and rulebook.hand(shot.pose) * far > rulebook.height(shot.landmark) * near
    :too_low => distances(scene, shot) is some((near, far))
      and rulebook.hand(shot.pose) * far < rulebook.height(shot.landmark) * near
    :off_line => not rulebook.has_exact_ratio(scene, shot) and distances(scene, shot) is none
    :perfect => true
    :taken => false
  }

  if not scene.is_lined_up(shot) {
    (near, far) = distances(scene, shot) else return :off_line
    return if far * shot.pose.hand > near * shot.landmark.height { :too_high } else { :too_low }
  }

  if everyone.first_where(person => scene.is_spoiled_by(shot, person)) is some(spoiler) {
    return :spoiled(spoiler)
  }

  cover =
    Landmark.all.first_where(landmark => scene.is_hidden_by(shot, landmark)) else return :perfect
  :hidden(cover)
}

// The square of how far the poser is from the exact spot, in hundredths of a stone.
fn miss(scene: Scene, shot: Shot) -> Int {
  Sight { camera, target } = scene.sight(shot)
  poser = scene.crowd.stone_of(shot.poser())
  share = 100 * Int(shot.pose.hand) / shot.landmark.height
  off_x = (poser.x - camera.x) * 100 - (target.x - camera.x) * share
  off_y = (poser.y - camera.y) * 100 - (target.y - camera.y) * share
  off_x * off_x + off_y * off_y
}

// Whether the poser is so far to one side that they'd hardly be in the picture.
fn is_wide(scene: Scene, shot: Shot) -> Bool {
  poser = scene.crowd.stone_of(shot.poser())
  3 * scene.sight(shot).across(poser).abs() >= scene.sight(shot).along(poser)
}

fn nearest_miss(game: Game, side: Side) -> Shot {
  wanted = Landmark.all.filter(landmark => not game.tour(side).album.has(landmark))
  tries = wanted.flat_map(landmark => Pose.all.map(pose => Shot { side, landmark, pose }))
  tries.min_by(
    shot => (not game.scene.is_lined_up(shot), is_wide(game.scene, shot), miss(game.scene, shot))
  ) else panic("an album fills before the landmarks run out")
}

// A camera shows the photograph that it has just taken, or else the best that it could try for.
pub fn framing_for(game: Game, side: Side) -> Framing {
  spec album = game.tour(side).album
  claim if side == game.turn and game.new_photo() is some(photo) {
    result == Framing { scene: photo.scene, shot: photo.shot, verdict: :taken }
  } else {
    result.scene == game.scene
      and result.shot.side == side
      and not album.has(result.shot.landmark)
      and result.verdict == verdict_on(game.scene, result.shot)
      and (result.verdict == :perfect) == rulebook.has_a_shot(album, game.scene, side)
  }

  if side == game.turn and game.new_photo() is some(photo) { return Framing.of_photo(photo) }
  shot = game.ready_shot(side) else nearest_miss(game, side)
  Framing(game.scene, shot)
}
