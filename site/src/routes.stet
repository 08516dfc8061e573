// Finding a way around whoever and whatever stands in the plaza.
import ./rulebook
import ./shots { Scene }
import ./stones { Stone, columns, rows }

const longest_dash = 4

spec fn is_toward(scene: Scene, from: Stone, next: Stone, to: Stone, steps: Int) -> Bool {
  rulebook.can_step(scene, from, next) and next.steps_to(to) <= steps
}

// The free stones beside `from` that are at most `steps` from `to`, with the nearest first.
fn steps_toward(scene: Scene, from: Stone, to: Stone, steps: Int) -> List<Stone> {
  claim never panics
  claim terminates
  claim every next: Stone { result.has(next) == is_toward(scene, from, next, to, steps) }

  var found = List<Stone>()
  for y in max(from.y - 1, 0)..min(from.y + 2, rows) {
    for x in max(from.x - 1, 0)..min(from.x + 2, columns) {
      invariant every stone: Stone {
        found.has(stone)
          == ((stone.y < y or (stone.y == y and stone.x < x))
            and is_toward(scene, from, stone, to, steps))
      }

      next = Stone(x, y)
      if next.steps_to(to) <= steps and scene.is_free(next) { found.push(next) }
    }
  }

  found.sorted_by(next => (to.x - next.x) * (to.x - next.x) + (to.y - next.y) * (to.y - next.y))
}

spec fn is_two_from(scene: Scene, from: Stone, to: Stone) -> Bool {
  claim if result { from.steps_to(to) <= 2 }

  rulebook.can_step(scene, from, to) or any next: Stone {
    rulebook.can_step(scene, from, next) and rulebook.can_step(scene, next, to)
  }
}

spec fn is_three_from(scene: Scene, from: Stone, to: Stone) -> Bool {
  claim if result { from.steps_to(to) <= 3 }

  rulebook.can_step(scene, from, to) or any next: Stone {
    rulebook.can_step(scene, from, next) and is_two_from(scene, next, to)
  }
}

// The steps are written out, since a recursion can't be proved never to run out of stack.
fn route_within(scene: Scene, from: Stone, to: Stone, steps: Int) -> List<Stone>? {
  proved require 1 <= steps <= longest_dash
  claim if result is some(route) { rulebook.is_route(scene, from, to, route) }
  claim if result is not none and scene.is_free(to) { rulebook.can_dash(scene, from, to) }
  claim if result is none and steps == longest_dash { not rulebook.can_dash(scene, from, to) }

  if from.steps_to(to) <= 1 { return [from, to] }
  firsts = steps_toward(scene, from, to, steps - 1)
  for tried, first in firsts {
    invariant steps < longest_dash
      or every stone in firsts[..tried] { not is_three_from(scene, stone, to) }

    if first.steps_to(to) <= 1 { return [from, first, to] }
    seconds = steps_toward(scene, first, to, steps - 2)
    for done, second in seconds {
      invariant steps < longest_dash
        or every stone in seconds[..done] { not is_two_from(scene, stone, to) }

      if second.steps_to(to) <= 1 { return [from, first, second, to] }
      if steps_toward(scene, second, to, steps - 3).first() is some(third) {
        return [from, first, second, third, to]
      }
    }
  }

  none
}

// The stones of a shortest dash, from its start to its end. It doesn't matter who stands on those
// two, so the route is the same once the dash has been made.
pub fn route_between(scene: Scene, from: Stone, to: Stone) -> List<Stone>? {
  claim if scene.is_free(to) { (result is not none) == rulebook.can_dash(scene, from, to) }
  claim if result is some(route) { rulebook.is_route(scene, from, to, route) }

  for steps in 1..longest_dash {
    if route_within(scene, from, to, steps) is some(route) { return route }
  }

  route_within(scene, from, to, longest_dash)
}
