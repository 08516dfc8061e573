// What makes a trick photograph work.
import ./crowd { Crowd, Person, Pose, Side, everyone }
import ./plazas { Landmark, Plaza, site_of }
import ./rulebook
import ./stones { Sight, Stone }

// A photograph that a group might try for.
pub data Shot { side: Side, landmark: Landmark, pose: Pose }

pub fn Shot.photographer(self) -> Person { Person(@side, :photographer) }
pub fn Shot.poser(self) -> Person { Person(@side, @pose.role) }

// All that a camera could see.
pub data Scene { plaza: Plaza, crowd: Crowd }

pub fn Scene.is_free(self, stone: Stone) -> Bool {
  claim result == rulebook.is_free(self, stone)

  not @crowd.has_someone_on(stone) and not @plaza.has_landmark_on(stone)
}

pub fn Scene.has_room_for_everyone(self) -> Bool {
  everyone.all(person => {
    stone = @crowd.stone_of(person)
    not @plaza.has_landmark_on(stone)
      and everyone.all(other => other == person or @crowd.stone_of(other) != stone)
  })
}

pub fn Scene.sight(self, shot: Shot) -> Sight {
  claim result == rulebook.sight(self, shot)

  Sight { camera: @crowd.stone_of(shot.photographer()), target: site_of(@plaza, shot.landmark) }
}

pub fn Scene.is_lined_up(self, shot: Shot) -> Bool {
  claim result == rulebook.has_exact_ratio(self, shot)

  @sight(shot).meets_top(@crowd.stone_of(shot.poser()), shot.pose.hand, shot.landmark.height)
}

// Anyone but the poser spoils a shot, even a friend, and even from behind the poser.
pub fn Scene.is_spoiled_by(self, shot: Shot, person: Person) -> Bool {
  claim result == rulebook.is_in_the_way(self, shot, person)

  proof stones.crosses_just_the_stones_under_it(@sight(shot), @crowd.stone_of(person))
  person != shot.poser() and @sight(shot).crosses(@crowd.stone_of(person))
}

pub fn Scene.is_hidden_by(self, shot: Shot, landmark: Landmark) -> Bool {
  claim result == rulebook.hides(self, shot, landmark)

  proof stones.crosses_just_the_stones_under_it(@sight(shot), site_of(@plaza, landmark))
  @sight(shot).crosses(site_of(@plaza, landmark))
}

pub fn Scene.is_perfect(self, shot: Shot) -> Bool {
  claim result == rulebook.is_perfect(self, shot)

  @is_lined_up(shot)
    and not everyone.any(person => @is_spoiled_by(shot, person))
    and not Landmark.all.any(landmark => @is_hidden_by(shot, landmark))
}

// A photograph keeps the scene as it was, so that it can be drawn again.
pub type Photo { pub readonly shot: Shot, pub readonly scene: Scene }
  // No photograph can exist unless the ratio is exact and nobody else is in the line of sight.
  claim @scene.is_lined_up(@shot)
  claim every person: Person {
    person == @shot.poser() or not @scene.sight(@shot).crosses(@scene.crowd.stone_of(person))
  }

pub fn Photo.new(shot: Shot, scene: Scene) -> Photo {
  proved require scene.is_perfect(shot)
  claim result.shot == shot and result.scene == scene

  Photo { shot, scene }
}

// Photo's claims again, in terms that share nothing with the code.
pub proof fn no_photo_cheats(photo: Photo) {
  claim rulebook.has_exact_ratio(photo.scene, photo.shot)
  claim every person: Person { not rulebook.is_in_the_way(photo.scene, photo.shot, person) } by {
    prove not photo.scene.is_spoiled_by(photo.shot, person)
  }
}
