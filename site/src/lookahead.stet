// Judges moves by playing a few turns ahead. Its judgment is only a guess, so it picks among the
// moves that opponent.stet allows.
import random
import ./crowd { Person, Pose, Side }
import ./game { Game, Move }
import ./plazas { Landmark, Plaza, site_of }
import ./shots { Shot }
import ./stones { Sight, Stone, columns, paving }

const win_value = 10_000
const photo_value = 100

// What it's worth to keep a photobomb for later. In trial games, Keen and Ruthless did worse if
// they valued it at nothing, and no better if they valued it more.
const photobomb_value = 40

const beyond_any_value = 2 * win_value

// A pair of stones from which a landmark can be photographed.
pub data Spot { camera: Stone, poser: Stone, pose: Pose }

pub fn spots_for(plaza: Plaza, landmark: Landmark) -> List<Spot> {
  var found = List<Spot>()
  for camera in paving {
    sight = Sight { camera, target: site_of(plaza, landmark) }
    if plaza.has_landmark_on(camera) { continue }
    if Landmark.all.any(other => sight.crosses(site_of(plaza, other))) { continue }
    for pose in Pose.all {
      poser = paving.first_where(stone => sight.meets_top(stone, pose.hand, landmark.height))
        else continue
      found.push(Spot { camera, poser, pose })
    }
  }

  found
}

// About how many turns a walk takes, if nobody is in the way.
fn turns_between(from: Stone, to: Stone) -> Int {
  match ((to.x - from.x).abs(), (to.y - from.y).abs()) {
    (1, 2) | (2, 1) => 2
    (across, down) => (max(across, down) + 1) / 2
  }
}

table value_of_a_shot(turns_away: Int) -> Int {
  0    => 40
  1    => 16
  2    => 6
  3    => 2
  else => 0
}

// The spots for each landmark, in the order of Landmark.all.
data Guidebook { spots: List<List<Spot>> } where spots.size == Landmark.all.size

fn Guidebook.turns_from_shot(self, game: Game, side: Side, landmark: Landmark) -> Int {
  turns_to_get_clear = 2
  places = game.scene.crowd
  camera = places.stone_of(Person(side, :photographer))
  var fewest = columns
  for spot in @spots[Int(landmark)] {
    shot = Shot { side, landmark, pose: spot.pose }
    turns =
      turns_between(camera, spot.camera) + turns_between(places.stone_of(shot.poser()), spot.poser)
    is_spoiled = turns == 0 and not game.scene.is_perfect(shot)
    fewest = min(fewest, if is_spoiled { turns_to_get_clear } else { turns })
  }

  fewest
}

fn Guidebook.prospects(self, game: Game, side: Side) -> Int {
  in_hand = if game.tour(side).has_photobomb { photobomb_value } else { 0 }
  in_hand + Landmark.all.sum(landmark => {
    if game.tour(side).album.has(landmark) { return photo_value }
    value_of_a_shot(@turns_from_shot(game, side, landmark))
  })
}

// How good the game is for the side that's to move, by alpha-beta search.
fn Guidebook.value(self, game: Game, depth: Int, floor: Int, ceiling: Int) -> Int {
  proved require 0 <= depth < win_value
  proved require max(floor.abs(), ceiling.abs()) <= 2 * beyond_any_value

  // No value strays far enough to overflow.
  claim min(floor, -beyond_any_value) <= result <= max(max(floor, ceiling), beyond_any_value)
  decreases depth

  // The winner is always the side that's to move, and a sooner win is better.
  if game.is_over() { return win_value + depth }
  if depth == 0 {
    return @prospects(game, game.turn) - @prospects(game, game.turn.rival())
  }

  var best = floor
  for move in game.moves() {
    best = max(best, -@value(game.after(move), depth - 1, -ceiling, -best))
    if best >= ceiling { break }
  }

  best
}

// Picks the choice that looks best after `replies` more moves. Each choice gets a random bonus of
// less than `whim`, so that games differ.
pub fn best_of(game: Game, choices: [Move], replies: Int, whim: Int, seed: Int) -> Move? {
  proved require every move in choices { game.is_legal(move) }
  proved require 0 <= replies < win_value and 0 < whim < win_value
  claim if result is some(move) { choices.has(move) } else { choices.is_empty() }

  book = Guidebook { spots: Landmark.all.map(landmark => spots_for(game.scene.plaza, landmark)) }
  var dice = random.new(seed), best: Move? = none, best_value = -beyond_any_value
  for move in choices {
    invariant -beyond_any_value - whim <= best_value <= beyond_any_value + whim

    bonus = dice.below(whim)
    value = bonus - book.value(game.after(move), replies, -beyond_any_value, bonus - best_value)
    if best is none or value > best_value {
      best = move
      best_value = value
    }
  }

  best
}
