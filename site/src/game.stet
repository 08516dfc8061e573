// Taking turns. A shot that's lined up has to survive the rival's next move, and then the shutter
// clicks by itself.
import json { Json }
import ./album { Album }
import ./crowd { Person, Role, Side, arrivals }
import ./plazas { Landmark, Plaza }
import ./routes { route_between }
import ./rulebook
import ./shots { Photo, Scene, Shot }
import ./stones { Stone, columns, paving }

// Who goes where. A move makes the trip either as a walk, or as a photobomb's dash.
pub data Trip { role: Role, to: Stone }
pub Trip is Json

// Each role's trip to each stone. The computer's move for a seed depends on this order.
pub const all_trips = Role.all.flat_map(role => paving.map(to => Trip { role, to }))

pub proof fn is_among_all_trips(trip: Trip) {
  claim all_trips.has(trip)

  prove all_trips[Int(trip.role) * paving.size + trip.to.y * columns + trip.to.x] == trip
}

// The scene once one of a side has made a trip, legal or not.
pub fn scene_after(scene: Scene, side: Side, trip: Trip) -> Scene {
  claim result == rulebook.scene_after(scene, side, trip)

  var later = scene
  later.crowd.place(Person(side, trip.role), trip.to)
  later
}

// A group may wait only if it's so hemmed in that nobody can walk.
pub type Move = walk(Trip) | photobomb(Trip) | wait
pub Move is Json

pub fn Move.trip(self) -> Trip? {
  match self {
    :walk(trip) | :photobomb(trip) => trip
    :wait => none
  }
}

// Whoever moved last holds still for their group's next turn. Without that, one person could
// shuffle in and out of a shot for ever.
pub data Tour { album: Album, resting: Role?, has_photobomb: Bool }

pub type Game {
  pub readonly scene: Scene,
  pub readonly turn: Side,
  red: Tour,
  blue: Tour,
  has_just_clicked: Bool,
}
  // Nobody shares a stone with another person, or with a landmark.
  claim @scene.has_room_for_everyone()
  // The shutter clicks as a turn begins, and a full album ends the game. So only one can be full.
  claim not @tour(@turn.rival()).album.is_full()

// Game's first claim again, in terms that share nothing with the code.
pub proof fn nobody_shares_a_stone(game: Game, person: Person, other: Person, landmark: Landmark) {
  spec stone = rulebook.place(game.scene, person)
  claim person == other or stone != rulebook.place(game.scene, other)
  claim stone != rulebook.site(game.scene.plaza, landmark)
}

pub fn Game.new(plaza: Plaza) -> Game {
  claim result.scene == Scene { plaza, crowd: arrivals } and result.turn == :red
  claim every side: Side {
    result.tour(side).album.photos.is_empty() and result.tour(side).resting is none
  }

  claim every side: Side { result.tour(side).has_photobomb }

  Game.from_scene(Scene { plaza, crowd: arrivals })
}

pub fn Game.from_scene(scene: Scene) -> Game {
  require scene.has_room_for_everyone()

  tour = Tour { album: Album(), resting: none, has_photobomb: true }
  Game { scene, turn: :red, red: tour, blue: tour, has_just_clicked: false }
}

pub fn Game.tour(self, side: Side) -> read Tour {
  if side == :red { @red } else { @blue }
}

pub fn Game.winner(self) -> Side? {
  claim every side: Side {
    (result == some(side)) == (@tour(side).album.photos.size >= 3)
  }

  if @tour(@turn).album.is_full() { @turn } else { none }
}

pub fn Game.is_over(self) -> Bool {
  claim result == (@red.album.photos.size >= 3 or @blue.album.photos.size >= 3)

  @winner() is not none
}

// The shot that a side would take if its shutter clicked now.
pub fn Game.ready_shot(self, side: Side) -> Shot? { @tour(side).album.next_shot(@scene, side) }

// The photograph that was taken as this turn began.
pub fn Game.new_photo(self) -> Photo? {
  if @has_just_clicked { @tour(@turn).album.photos.last() } else { none }
}

// A walk is one or two stones in a straight or diagonal line, and can't pass through anything.
pub fn can_reach(scene: Scene, walker: Person, to: Stone) -> Bool {
  claim result == rulebook.can_reach(scene, walker, to)

  from = scene.crowd.stone_of(walker)
  is_open = match ((to.x - from.x).abs(), (to.y - from.y).abs()) {
    (0 | 1, 0 | 1) => true
    (0 | 2, 0 | 2) => scene.is_free(Stone((from.x + to.x) / 2, (from.y + to.y) / 2))
    else => false
  }

  is_open and scene.is_free(to)
}

pub fn Game.can_walk(self, walk: Trip) -> Bool {
  claim result
    == (@tour(@turn).resting != walk.role
      and rulebook.can_reach(@scene, Person { side: @turn, role: walk.role }, walk.to))

  @tour(@turn).resting != walk.role and can_reach(@scene, Person(@turn, walk.role), walk.to)
}

fn Game.walks(self) -> List<Move> {
  claim every move in result { move is :walk(walk) and @can_walk(walk) }
  claim every walk: Trip {
    if @can_walk(walk) { result.has(:walk(walk)) }
  } by {
    is_among_all_trips(walk)
  }

  claim result.size <= all_trips.size

  all_trips.filter(trip => @can_walk(trip)).map(walk => Move.walk(walk))
}

// Whether a dash is a photobomb, given a shot that the rival has ready.
fn Game.can_photobomb(self, dash: Trip, threat: Shot) -> Bool {
  spec rival = @turn.rival()
  proved require @tour(@turn).has_photobomb
  proved require rulebook.is_ready(@tour(rival).album, @scene, rival, threat)
  claim result == rulebook.can_photobomb(self, dash)

  // Only a stone under the line can spoil that shot, which rules out most of them cheaply.
  if not @scene.sight(threat).crosses(dash.to) {
    proof survives_a_move_off_its_line(@scene, threat, @turn, dash)
    return false
  }

  if @tour(@turn).resting == dash.role or not @scene.is_free(dash.to) { return false }

  dasher = Person(@turn, dash.role)
  if can_reach(@scene, dasher, dash.to) { return false }
  if route_between(@scene, @scene.crowd.stone_of(dasher), dash.to) is none { return false }

  later = scene_after(@scene, @turn, dash)
  @tour(@turn.rival()).album.next_shot(later, @turn.rival()) is none
}

proof fn survives_a_move_off_its_line(scene: Scene, shot: Shot, side: Side, trip: Trip) {
  require side != shot.side and rulebook.is_perfect(scene, shot)
  require not rulebook.sight(scene, shot).crosses(trip.to)
  claim rulebook.is_perfect(rulebook.scene_after(scene, side, trip), shot)

  stones.crosses_just_the_stones_under_it(rulebook.sight(scene, shot), trip.to)
}

pub proof fn begins_with_a_walk(game: Game, dash: Trip) {
  require rulebook.can_photobomb(game, dash)
  claim any to: Stone { game.can_walk(Trip { role: dash.role, to }) }
}

fn Game.photobombs(self) -> List<Move> {
  claim every move in result {
    move is :photobomb(dash) and rulebook.can_photobomb(self, dash)
  }

  claim every dash: Trip {
    if rulebook.can_photobomb(self, dash) { result.has(:photobomb(dash)) }
  } by {
    is_among_all_trips(dash)
  }

  claim result.size <= all_trips.size

  if not @tour(@turn).has_photobomb { return [] }
  threat = @ready_shot(@turn.rival()) else return []
  var found = List<Move>()
  for tried, trip in all_trips {
    invariant every dash in all_trips[..tried] {
      if rulebook.can_photobomb(self, dash) { found.has(:photobomb(dash)) }
    }

    if @can_photobomb(trip, threat) { found.push(:photobomb(trip)) }
  }

  found
}

pub spec fn Game.is_legal(self, move: Move) -> Bool {
  not @is_over() and match move {
    :walk(walk) => @can_walk(walk)
    :photobomb(dash) => rulebook.can_photobomb(self, dash)
    :wait => every walk: Trip { not @can_walk(walk) }
  }
}

pub fn Game.moves(self) -> List<Move> {
  claim never panics
  claim terminates
  claim every move in result { @is_legal(move) }
  claim every move: Move {
    if @is_legal(move) { result.has(move) }
  }

  // A game never gets stuck.
  claim result.is_empty() == @is_over()

  if @is_over() { return [] }
  walks = @walks()

  // A dash begins with a step that could be walked, so a group that has to wait has none.
  prove every dash: Trip {
    if rulebook.can_photobomb(self, dash) { not walks.is_empty() }
  } by {
    begins_with_a_walk(self, dash)
  }

  if walks.is_empty() { [:wait] } else { walks + @photobombs() }
}

proof fn leaves_room(scene: Scene, side: Side, trip: Trip) {
  require scene.has_room_for_everyone() and rulebook.is_free(scene, trip.to)
  claim rulebook.scene_after(scene, side, trip).has_room_for_everyone()
}

// Makes a move, and then lets the rival's shutter click.
pub fn Game.after(self, move: Move) -> Game {
  proved require @is_legal(move)
  spec rival = @turn.rival()
  claim result.turn == rival and result.scene.plaza == @scene.plaza

  // Only the walker or the dasher moves.
  claim every person: Person {
    rulebook.place(result.scene, person) == match move {
      :walk(trip) | :photobomb(trip) if person.side == @turn and person.role == trip.role => trip.to
      else => rulebook.place(@scene, person)
    }
  }

  claim if move.trip() is some(trip) { result.scene == rulebook.scene_after(@scene, @turn, trip) }

  // They hold still for their group's next turn, and for no longer.
  claim result.tour(rival).resting == @tour(rival).resting
  claim match move {
    :walk(trip) | :photobomb(trip) => result.tour(@turn).resting == trip.role
    :wait => result.tour(@turn).resting is none
  }

  // Only a photobomb uses one up, and no move gives one back. The rival never scores from it.
  claim result.tour(rival).has_photobomb == @tour(rival).has_photobomb
  claim result.tour(@turn).has_photobomb
    == (@tour(@turn).has_photobomb and move is not :photobomb(_))
  claim if move is :photobomb(_) { result.tour(rival).album == @tour(rival).album }

  // The rival scores exactly when it has a perfect shot, with everyone where they now stand.
  claim result.tour(@turn).album == @tour(@turn).album
  claim match @tour(rival).album.next_shot(result.scene, rival) {
    some(shot) =>
      result.tour(rival).album.photos == @tour(rival).album.photos + [Photo(shot, result.scene)]
    none => result.tour(rival).album == @tour(rival).album
  }

  // The photograph that's announced is the one that was just added, if any was.
  claim match result.new_photo() {
    some(photo) => result.tour(rival).album.photos == @tour(rival).album.photos + [photo]
    none => result.tour(rival).album == @tour(rival).album
  }

  var scene = @scene, mover = copy @tour(@turn), other = copy @tour(@turn.rival())
  mover.resting = none
  if move is :photobomb(_) { mover.has_photobomb = false }
  if move.trip() is some(trip) {
    scene = scene_after(@scene, @turn, trip)
    proof leaves_room(@scene, @turn, trip)
    mover.resting = trip.role
  }

  prove if move is :photobomb(_) { not rulebook.has_a_shot(other.album, scene, rival) }
  has_just_clicked = other.album.shoot(scene, @turn.rival())
  match @turn {
    :red => Game { scene, turn: :blue, red: mover, blue: other, has_just_clicked }
    :blue => Game { scene, turn: :red, red: other, blue: mover, has_just_clicked }
  }
}

// The same, for a move that comes from outside and may not be legal.
pub fn Game.try_move(self, move: Move) -> Game? {
  claim never panics
  claim (result is not none) == @is_legal(move)
  claim if @is_legal(move) { result == @after(move) }

  if @moves().has(move) { @after(move) } else { none }
}
