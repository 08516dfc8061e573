import ./helpers { scene_of, stone }
import ./stones { paving }

fn route_of(scene: Scene, from: Str, to: Str) -> Text? {
  (try route_between(scene, stone(from), stone(to))).map(it => it.name()).join(" ")
}

test "a route goes straight if it can, and otherwise around people and landmarks" {
  expect route_of(scene_of("b1 a1 c1"), "c1", "c5") == "c1 c2 c3 c4 c5"
  expect route_of(scene_of("b1 c2 c1"), "c1", "c3") == "c1 b2 c3"

  // The Statue is on a4.
  expect route_of(scene_of("a3 b4 c1"), "a3", "a5") == "a3 b3 c4 b5 a5"
}

test "a route has at most four steps, counting those that go around" {
  expect route_of(scene_of("b1 a1 c1"), "b1", "f5") == "b1 c2 d3 e4 f5"
  expect route_of(scene_of("b1 d3 c1"), "b1", "f5") is none
  expect route_of(scene_of("b1 a1 c1"), "b1", "b6") is none
}

test "a route may slip between two people who touch at a corner" {
  expect route_of(scene_of("a1 a2 b1"), "a1", "c3") == "a1 b2 c3"
  expect route_of(scene_of("a1 a2 b1", blue: "b2 h1 i1"), "a1", "c3") is none
}

test "a route is as short as a flood of the plaza finds" (scene: Scene, from: Stone) {
  var flooded: List<Stone> = [from]
  for steps in 1..=4 {
    shore = paving.filter(it => {
      scene.is_free(it) and not flooded.has(it) and flooded.any(wet => wet.steps_to(it) == 1)
    })

    expect shore.all(to => route_between(scene, from, to)?.size == steps + 1)
    flooded.extend(shore)
  }

  dry = paving.filter(it => scene.is_free(it) and not flooded.has(it))
  expect dry.all(to => route_between(scene, from, to) is none)
}
