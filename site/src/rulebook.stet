// The rules as README.md gives them, for claims to judge the code by. Nothing here is ever run.
//
// It repeats the heights, the layouts and who stands where, and calls none of the game's code but
// Game.tour, so that a slip there can't change a claim too. Don't merge the two.
import ./album { Album }
import ./crowd { Crowd, Group, Person, Pose, Side }
import ./game { Game, Move, Trip }
import ./ideas { Merit }
import ./plazas { Landmark, Plaza }
import ./shots { Scene, Shot }
import ./stones { Sight, Stone }

pub spec fn height(landmark: Landmark) -> Int {
  match landmark {
    :tower => 12
    :dome => 10
    :obelisk => 9
    :statue => 8
    :fountain => 6
  }
}

pub spec fn hand(pose: Pose) -> Int {
  match pose {
    :child_low => 2
    :child_high => 3
    :adult_low => 4
    :adult_high => 5
  }
}

pub spec fn site(plaza: Plaza, landmark: Landmark) -> Stone {
  match (plaza, landmark) {
    (:noon, :tower) => Stone { x: 4, y: 0 }
    (:noon, :dome) => Stone { x: 7, y: 0 }
    (:noon, :obelisk) => Stone { x: 6, y: 2 }
    (:noon, :statue) => Stone { x: 0, y: 3 }
    (:noon, :fountain) => Stone { x: 8, y: 3 }
    (:sunset, :tower) => Stone { x: 1, y: 0 }
    (:sunset, :dome) => Stone { x: 7, y: 0 }
    (:sunset, :obelisk) => Stone { x: 4, y: 0 }
    (:sunset, :statue) => Stone { x: 1, y: 4 }
    (:sunset, :fountain) => Stone { x: 7, y: 4 }
    (:night, :tower) => Stone { x: 6, y: 0 }
    (:night, :dome) => Stone { x: 2, y: 0 }
    (:night, :obelisk) => Stone { x: 0, y: 2 }
    (:night, :statue) => Stone { x: 8, y: 1 }
    (:night, :fountain) => Stone { x: 8, y: 4 }
  }
}

pub spec fn place(scene: Scene, person: Person) -> Stone {
  match (person.side, person.role) {
    (:red, :photographer) => scene.crowd.red.photographer
    (:red, :child) => scene.crowd.red.child
    (:red, :adult) => scene.crowd.red.adult
    (:blue, :photographer) => scene.crowd.blue.photographer
    (:blue, :child) => scene.crowd.blue.child
    (:blue, :adult) => scene.crowd.blue.adult
  }
}

pub spec fn poser(shot: Shot) -> Person {
  Person {
    side: shot.side,
    role: if shot.pose is :child_low | :child_high { :child } else { :adult },
  }
}

pub spec fn sight(scene: Scene, shot: Shot) -> Sight {
  Sight {
    camera: place(scene, Person { side: shot.side, role: :photographer }),
    target: site(scene.plaza, shot.landmark),
  }
}

// The poser is exactly part / whole of the way from the camera to the landmark.
pub spec fn poses_at(scene: Scene, shot: Shot, part: Int, whole: Int) -> Bool {
  Sight { camera, target } = sight(scene, shot)
  stone = place(scene, poser(shot))
  stone.x * whole == camera.x * (whole - part) + target.x * part
    and stone.y * whole == camera.y * (whole - part) + target.y * part
}

pub spec fn has_exact_ratio(scene: Scene, shot: Shot) -> Bool {
  poses_at(scene, shot, hand(shot.pose), height(shot.landmark))
}

pub spec fn is_in_the_way(scene: Scene, shot: Shot, person: Person) -> Bool {
  person != poser(shot) and sight(scene, shot).passes_over(place(scene, person))
}

pub spec fn hides(scene: Scene, shot: Shot, landmark: Landmark) -> Bool {
  sight(scene, shot).passes_over(site(scene.plaza, landmark))
}

pub spec fn is_perfect(scene: Scene, shot: Shot) -> Bool {
  opaque

  has_exact_ratio(scene, shot)
    and (every person: Person { not is_in_the_way(scene, shot, person) })
    and (every landmark: Landmark { not hides(scene, shot, landmark) })
}

pub spec fn is_free(scene: Scene, stone: Stone) -> Bool {
  (every person: Person { place(scene, person) != stone })
    and (every landmark: Landmark { site(scene.plaza, landmark) != stone })
}

// A step goes to a free stone that shares a side or a corner.
pub spec fn can_step(scene: Scene, from: Stone, to: Stone) -> Bool {
  (to.x - from.x).abs() <= 1 and (to.y - from.y).abs() <= 1 and is_free(scene, to)
}

// A walk is one step, or two in the same direction.
pub spec fn can_reach(scene: Scene, walker: Person, to: Stone) -> Bool {
  opaque

  from = place(scene, walker)
  can_step(scene, from, to) or any middle: Stone {
    can_step(scene, from, middle)
      and can_step(scene, middle, to)
      and to.x - middle.x == middle.x - from.x
      and to.y - middle.y == middle.y - from.y
  }
}

// A dash is up to four steps, each in any direction.
pub spec fn can_dash(scene: Scene, from: Stone, to: Stone) -> Bool {
  opaque

  can_step(scene, from, to) or any first: Stone {
    can_step(scene, from, first)
      and (can_step(scene, first, to) or any second: Stone {
        can_step(scene, first, second)
          and (can_step(scene, second, to) or any third: Stone {
            can_step(scene, second, third) and can_step(scene, third, to)
          })
      })
  }
}

// Whether these are the stones of up to four steps, with nothing on any but the first and the last.
pub spec fn is_route(scene: Scene, from: Stone, to: Stone, route: [Stone]) -> Bool {
  2 <= route.size <= 5
    and route[0] == from
    and route[route.size - 1] == to
    and (every at in 1..route.size - 1 { is_free(scene, route[at]) })
    and every at in 1..route.size {
      (route[at].x - route[at - 1].x).abs() <= 1 and (route[at].y - route[at - 1].y).abs() <= 1
    }
}

pub spec fn is_ready(album: Album, scene: Scene, side: Side, shot: Shot) -> Bool {
  shot.side == side
    and is_perfect(scene, shot)
    and every photo in album.photos { photo.shot.landmark != shot.landmark }
}

pub spec fn has_a_shot(album: Album, scene: Scene, side: Side) -> Bool {
  opaque

  any shot: Shot { is_ready(album, scene, side, shot) }
}

spec fn group_after(group: Group, trip: Trip) -> Group {
  match trip.role {
    :photographer => Group { ..group, photographer: trip.to }
    :child => Group { ..group, child: trip.to }
    :adult => Group { ..group, adult: trip.to }
  }
}

pub spec fn scene_after(scene: Scene, side: Side, trip: Trip) -> Scene {
  match side {
    :red => Scene {
      ..scene,
      crowd: Crowd { ..scene.crowd, red: group_after(scene.crowd.red, trip) },
    }
    :blue => Scene {
      ..scene,
      crowd: Crowd { ..scene.crowd, blue: group_after(scene.crowd.blue, trip) },
    }
  }
}

// Whether the side that's to move may make this dash as their photobomb.
pub spec fn can_photobomb(game: Game, dash: Trip) -> Bool {
  opaque

  claim if result { is_free(game.scene, dash.to) }

  rival = if game.turn == :red { Side.blue } else { Side.red }
  dasher = Person { side: game.turn, role: dash.role }
  game.tour(game.turn).has_photobomb
    and game.tour(game.turn).resting != dash.role
    and can_dash(game.scene, place(game.scene, dasher), dash.to)
    and not can_reach(game.scene, dasher, dash.to)
    and has_a_shot(game.tour(rival).album, game.scene, rival)
    and not has_a_shot(game.tour(rival).album, scene_after(game.scene, game.turn, dash), rival)
}

// Whether a side could make a walk if it were their turn, and would then have this shot ready.
pub spec fn lines_up(game: Game, side: Side, walk: Trip, shot: Shot) -> Bool {
  opaque

  game.tour(side).resting != walk.role
    and can_reach(game.scene, Person { side, role: walk.role }, walk.to)
    and is_ready(game.tour(side).album, scene_after(game.scene, side, walk), side, shot)
}

pub spec fn walk_works(game: Game, side: Side, walk: Trip) -> Bool {
  opaque

  any shot: Shot { lines_up(game, side, walk, shot) }
}

// Whether the side that's to move may make this photobomb, and would then have a shot ready.
pub spec fn photobomb_works(game: Game, dash: Trip) -> Bool {
  opaque

  can_photobomb(game, dash)
    and has_a_shot(game.tour(game.turn).album, scene_after(game.scene, game.turn, dash), game.turn)
}

// Whether the rival could have had this shot by a walk in `game`, and can have none in `next`, by a
// walk or by a photobomb.
pub spec fn heads_off(game: Game, next: Game, shot: Shot) -> Bool {
  opaque

  (any walk: Trip { lines_up(game, next.turn, walk, shot) })
    and (every walk: Trip { not walk_works(next, next.turn, walk) })
    and (every dash: Trip { not photobomb_works(next, dash) })
}

// What the move from `game` to `next` is listed as.
pub spec fn merit(game: Game, next: Game) -> Merit {
  opaque

  (mover, rival) = (game.turn, next.turn)
  rival_album = game.tour(rival).album
  rival_scores = has_a_shot(rival_album, next.scene, rival)
  rival_wins = rival_scores and rival_album.photos.size == 2
  is_pose = has_a_shot(game.tour(mover).album, next.scene, mover) and not rival_wins
  is_block = has_a_shot(rival_album, game.scene, rival) and not rival_scores
  ruins_every_walk = not rival_scores and any shot: Shot { heads_off(game, next, shot) }

  if is_pose {
    return if is_block or ruins_every_walk { :double } else { :pose }
  }

  if is_block { :block } else { :stroll }
}

// A photobomb that the list leaves out, since it's no double and some walk is a block.
pub spec fn is_wasteful(game: Game, move: Move) -> Bool {
  opaque

  :photobomb(dash) = move else return false
  (mover, rival) = (game.turn, if game.turn == :red { Side.blue } else { Side.red })
  not has_a_shot(game.tour(mover).album, scene_after(game.scene, mover, dash), mover)
    and any walk: Trip {
      game.tour(mover).resting != walk.role
        and can_reach(game.scene, Person { side: mover, role: walk.role }, walk.to)
        and not has_a_shot(game.tour(rival).album, scene_after(game.scene, mover, walk), rival)
    }
}
