// A group's photographs.
import ./crowd { Pose, Side }
import ./plazas { Landmark }
import ./rulebook
import ./shots { Photo, Scene, Shot }

pub const photos_to_win = 3

pub type Album { pub readonly photos: List<Photo> }
  // Each landmark counts once.
  claim every later in 0..@photos.size {
    every earlier in 0..later {
      @photos[earlier].shot.landmark != @photos[later].shot.landmark
    }
  }

pub fn Album.new() -> Album { Album { photos: [] } }

pub fn Album.is_full(self) -> Bool { @photos.size >= photos_to_win }

pub fn Album.has(self, landmark: Landmark) -> Bool {
  claim result == any photo in @photos { photo.shot.landmark == landmark }

  @photos.any(photo => photo.shot.landmark == landmark)
}

// A perfect shot of a landmark that the album lacks. If there are several, it's of the tallest.
pub fn Album.next_shot(self, scene: Scene, side: Side) -> Shot? {
  claim match result {
    some(shot) => rulebook.is_ready(self, scene, side, shot)
    none => every shot: Shot { not rulebook.is_ready(self, scene, side, shot) }
  }

  // Of two perfect shots, the taller landmark's is taken.
  claim every other: Shot {
    if rulebook.is_ready(self, scene, side, other) {
      result is some(shot) and rulebook.height(shot.landmark) >= rulebook.height(other.landmark)
    }
  }

  for landmark in Landmark.all {
    for pose in Pose.all {
      shot = Shot { side, landmark, pose }
      if scene.is_perfect(shot) and not @has(landmark) { return shot }
    }
  }

  none
}

// Takes the next shot, and returns false if there isn't one.
pub fn Album.shoot(edit self, scene: Scene, side: Side) -> Bool {
  claim match (old self).next_shot(scene, side) {
    some(shot) => result and @photos == old @photos + [Photo(shot, scene)]
    none => not result and identical(self, old self)
  }

  shot = @next_shot(scene, side) else return false
  @photos.push(Photo(shot, scene))
  true
}
