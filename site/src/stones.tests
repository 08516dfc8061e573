expect Stone(0, 6).name() == "a1"
expect Stone(8, 0).name() == "i7"

test "a hand meets the top at just one distance" {
  sight = Sight { camera: Stone(1, 6), target: Stone(4, 0) }
  expect sight.meets_top(Stone(2, 4), 4, 12)
  expect not sight.meets_top(Stone(2, 4), 5, 12)
  expect not sight.meets_top(Stone(3, 2), 4, 12)
  expect not sight.meets_top(Stone(3, 4), 4, 12)
}

test "a hand meets the top whichever way the camera faces" {
  (x, y) = each((1, 0), (1, 1), (0, 1), (-1, 1), (-1, 0), (-1, -1), (0, -1), (1, -1))
  sight = Sight { camera: Stone(4, 3), target: Stone(4 + 3 * x, 3 + 3 * y) }
  expect paving.filter(stone => sight.meets_top(stone, 4, 12)) == [Stone(4 + x, 3 + y)]
}

test "a hand behind the camera meets nothing" {
  expect not Sight { camera: Stone(4, 3), target: Stone(4, 0) }.meets_top(Stone(4, 4), 4, 12)
}

test "a diagonal slips between the stones whose corners it touches" {
  sight = Sight { camera: Stone(0, 0), target: Stone(3, 3) }
  expect sight.crosses(Stone(1, 1))
  expect not sight.crosses(Stone(1, 0)) and not sight.crosses(Stone(1, 2))
}

test "a line crosses just the stones that a walk along it treads on" (sight: Sight) {
  steps = 1000
  (camera, target) = (sight.camera, sight.target)
  for x in 0..columns {
    for y in 0..rows {
      var is_trodden = false
      for step in 0..=steps {
        off_x = (camera.x - x) * steps + (target.x - camera.x) * step
        off_y = (camera.y - y) * steps + (target.y - camera.y) * step
        if max(off_x.abs(), off_y.abs()) < steps / 2 { is_trodden = true }
      }

      stone = Stone(x, y)
      expect sight.crosses(stone) == (is_trodden and stone != camera and stone != target)
    }
  }
}
