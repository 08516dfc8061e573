import ./helpers { played, scene_of }

const tower_shot = Shot { side: :red, landmark: :tower, pose: :adult_low }
const dome_shot = Shot { side: :red, landmark: :dome, pose: :adult_high }

test "a hand looks too high from too near, and too low from too far" {
  expect verdict_on(scene_of("e1 a1 e2"), tower_shot) == :too_high
  expect verdict_on(scene_of("e1 a1 e4"), tower_shot) == :too_low
  expect verdict_on(scene_of("e1 a1 d3"), tower_shot) == :off_line
  expect verdict_on(scene_of("e2 a1 e1"), tower_shot) == :off_line
}

expect distances(scene_of("b1 a1 c3"), tower_shot) == (2, 6)
expect verdict_on(scene_of("f1 a1 g4"), dome_shot) == :hidden(:obelisk)

test "a camera stays on a shot that's spoiled, and names the culprit" {
  view = framing_for(Game.from_scene(scene_of("e1 a1 e3", blue: "g1 e5 i1")), :red)
  expect view.shot == tower_shot and view.verdict == :spoiled(Person(:blue, :child))
}

test "a camera shows its new photograph, and then looks for another landmark" {
  game = played(Game.from_scene(scene_of("e1 a1 d2")), "Otto e3, Hugo g2")
  expect framing_for(game, :red).verdict == :taken
  expect framing_for(game, :blue).verdict != :taken
  expect framing_for(played(game, "Pip a2"), :red).shot.landmark != :tower
}
