// Finding a way around whoever and whatever stands in the plaza.
import ./rulebook
import ./shots { Scene }
import ./stones { Stone, columns, rows }

const longest_dash = 4

// The free stones beside `from` that are at most `steps` from `to`, with the nearest first.
fn steps_toward(scene: Scene, from: Stone, to: Stone, steps: Int) -> List<Stone> {
  claim every next: Stone {
    result.has(next) == (rulebook.can_step(scene, from, next) and next.steps_to(to) <= steps)
  }

  var found = List<Stone>()
  for y in max(from.y - 1, 0)..min(from.y + 2, rows) {
    for x in max(from.x - 1, 0)..min(from.x + 2, columns) {
      next = Stone(x, y)
      if next.steps_to(to) <= steps and scene.is_free(next) { found.push(next) }
    }
  }

  found.sorted_by(next => (to.x - next.x) * (to.x - next.x) + (to.y - next.y) * (to.y - next.y))
}

// There's a loop for each step, since a recursion can't be proved never to run out of stack.
fn route_within(scene: Scene, from: Stone, to: Stone, steps: Int) -> List<Stone>? {
  proved require 1 <= steps <= longest_dash
  claim if result is some(route) { rulebook.is_route(scene, from, to, route) }
  claim if result is not none and scene.is_free(to) { rulebook.can_dash(scene, from, to) }
  claim if result is none and steps == longest_dash { not rulebook.can_dash(scene, from, to) }

  if from.steps_to(to) <= 1 { return [from, to] }
  for first in steps_toward(scene, from, to, steps - 1) {
    if first.steps_to(to) <= 1 { return [from, first, to] }
    for second in steps_toward(scene, first, to, steps - 2) {
      if second.steps_to(to) <= 1 { return [from, first, second, to] }
      for third in steps_toward(scene, second, to, steps - 3) {
        return [from, first, second, third, to]
      }
    }
  }

  none
}

// The stones of a shortest dash, from its start to its end. It doesn't matter who stands on those
// two, so the route is the same once the dash has been made.
pub fn route_between(scene: Scene, from: Stone, to: Stone) -> List<Stone>? {
  claim if scene.is_free(to) { (result is not none) == rulebook.can_dash(scene, from, to) }
  claim if result is some(route) { rulebook.is_route(scene, from, to, route) }

  for steps in 1..longest_dash {
    if route_within(scene, from, to, steps) is some(route) { return route }
  }

  route_within(scene, from, to, longest_dash)
}
