import ./helpers { scene_of }

// At noon the Tower is on e7, so from e1 a hand at 4 of its 12 belongs on e3.
const tower_shot = Shot { side: :red, landmark: :tower, pose: :adult_low }

test "the poser has to stand at exactly the right distance" {
  expect scene_of("e1 a1 e3").is_perfect(tower_shot)
  expect not scene_of("e1 a1 {each("e2", "e4", "d3", "f3")}").is_perfect(tower_shot)
}

test "a shot toward the front of the plaza counts" {
  expect scene_of("c6 a1 b5").is_perfect(Shot { side: :red, landmark: :statue, pose: :adult_low })
}

test "the pose has to be that poser's own" {
  expect not scene_of("e1 e3 a1").is_perfect(tower_shot)
  expect not scene_of("e1 a1 b1", blue: "g1 h1 e3").is_perfect(tower_shot)
}

test "anyone in front of the poser or behind spoils the shot" {
  between = each("e2", "e4", "e5", "e6")
  expect not scene_of("e1 {between} e3").is_perfect(tower_shot)
  blue = each("{between} h1 i1", "g1 {between} i1", "g1 h1 {between}")
  expect not scene_of("e1 a1 e3", blue: blue).is_perfect(tower_shot)
}

test "people beside the line or behind the camera don't" {
  expect scene_of("e4 a1 e5", blue: "e3 d6 f6").is_perfect(tower_shot)
}

test "a slanting shot is spoiled from any stone that it passes over" {
  expect scene_of("b1 a1 c3").is_perfect(tower_shot)
  expect not scene_of("b1 a1 c3", blue: "{each("b2", "c2", "d5", "e6")} h1 i1")
    .is_perfect(tower_shot)
}

test "one landmark can hide another" {
  // The Obelisk on g5 is between f1 and the Dome on h7.
  scene = scene_of("f1 a1 g4")
  dome_shot = Shot { side: :red, landmark: :dome, pose: :adult_high }
  expect scene.is_lined_up(dome_shot) and not scene.is_perfect(dome_shot)
}
