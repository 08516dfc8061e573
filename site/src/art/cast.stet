// Everyone and everything that stands in the plaza, as both the board and the cameras draw them.
import math { pi }
import ../crowd { Person, everyone }
import ../framing { Framing }
import ../plazas { Landmark, site_of }
import ../routes { route_between }
import ../shots { Scene }
import ./brush { Brush, Point }
import ./landmarks { draw_landmark }
import ./overlook { Place, place_of }
import ./people { Stance, draw_person, face_of }

pub type Subject = person(Person, Stance) | landmark(Landmark)

// `hop` is how far a walker is off the ground.
pub data Figure { subject: Subject, place: Place, hop: F64 = 0.0 }

// Everyone in a scene, with those who have a part in these shots acting it out.
pub fn cast_of(scene: Scene, framings: [Framing]) -> List<Figure> {
  tourists = everyone.map(person => Figure {
    subject: :person(person, stance_in(framings, person)),
    place: place_of(scene.crowd.stone_of(person)),
  })

  sights = Landmark.all.map(landmark => Figure {
    subject: :landmark(landmark),
    place: place_of(site_of(scene.plaza, landmark)),
  })

  tourists + sights
}

// A shot's poser poses, and anyone else who's in the way of a shot waves.
fn stance_in(framings: [Framing], person: Person) -> Stance {
  if framings.first_where(framing => framing.shot.poser() == person) is some(own) {
    return :posing(own.shot.pose)
  }

  is_spoiler = framings.any(framing => framing.scene.is_spoiled_by(framing.shot, person))
  if is_spoiler { :waving } else { :standing }
}

// The cast on its way from one arrangement to another, as `progress` goes from 0 to 1. They go
// around whatever stands in `scene`, which is how things will be once they've arrived.
pub fn cast_between(from: [Figure], to: [Figure], scene: Scene, progress: F64) -> List<Figure> {
  List.filled_by(to.size, index => {
    (start, end) = (from[index].place, to[index].place)
    if start == end { return to[index] }
    hop = (progress * pi * 3.0).sin().abs() * 0.4
    Figure { ..to[index], place: along(way_between(scene, start, end), progress), hop }
  })
}

// Someone who's too far away for any move, as when a new game begins, goes straight there.
fn way_between(scene: Scene, start: Place, end: Place) -> List<Place> {
  route = route_between(scene, start.stone(), end.stone()) else return [start, end]
  [start] + route[1..].map(stone => place_of(stone))
}

fn along(way: [Place], progress: F64) -> Place {
  steps = progress * F64(way.size - 1)
  done = steps.floor().to_int_clamped(0, way.size - 2)
  way[done] + (way[done + 1] - way[done]) * (steps - F64(done))
}

// The middle of a person's face. A landmark has none.
pub fn Figure.face_on_board(self) -> Point? {
  :person(person, stance) = @subject else return none
  (right, up) = face_of(person, stance)
  (x, y) = @place.on_board(@hop + up)
  (x + right * @place.unit(), y)
}

pub fn Figure.draw(self, brush: Brush) {
  match @subject {
    :person(person, stance) => draw_person(brush, person, stance)
    :landmark(landmark) => draw_landmark(brush, landmark)
  }
}
