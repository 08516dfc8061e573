import ./helpers { scene_of }

test "a landmark counts once, even from a new spot with a new poser" {
  var album = Album()
  expect album.shoot(scene_of("e1 a1 e3"), :red)
  expect Album().next_shot(scene_of("e3 e4 a1"), :red) is not none
  expect not album.shoot(scene_of("e3 e4 a1"), :red)
  expect album.photos.size == 1
}

test "of two perfect shots, the taller landmark's is taken first" {
  var album = Album()
  scene = scene_of("e4 g4 e5")
  expect album.shoot(scene, :red) and album.shoot(scene, :red)
  expect album.photos.map(photo => photo.shot.landmark) == [:tower, :fountain]
}
