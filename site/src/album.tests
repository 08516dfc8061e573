import ./helpers { scene_of }
import ./plazas { Plaza }

test "a landmark counts once, even from a new spot with a new poser" {
  var album = Album()
  expect album.shoot(scene_of("e1 a1 e3"), :red)
  expect Album().next_shot(scene_of("e3 e4 a1"), :red) is not none
  expect not album.shoot(scene_of("e3 e4 a1"), :red)
  expect album.photos.size == 1
}

test "of two perfect shots, the taller landmark's is taken first" {
  (plaza, red, taller, shorter) = each(
    (Plaza.sunset, "f3 e4 g5", Landmark.tower, Landmark.dome),
    (:sunset, "b4 c5 b5", :tower, :obelisk),
    (:noon, "e4 d4 e5", :tower, :statue),
    (:noon, "e4 g4 e5", :tower, :fountain),
    (:sunset, "b1 c3 e4", :dome, :obelisk),
    (:noon, "c2 d3 b3", :dome, :statue),
    (:noon, "f7 g6 g7", :dome, :fountain),
    (:noon, "a2 c3 a3", :obelisk, :statue),
    (:noon, "g6 h5 d5", :statue, :fountain),
  )

  var album = Album()
  scene = scene_of(red, plaza: plaza)
  expect album.shoot(scene, :red) and album.shoot(scene, :red)
  expect album.photos.map(photo => photo.shot.landmark) == [taller, shorter]
}
