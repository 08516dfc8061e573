// Short ways for tests to write stones, scenes and games.
import ./crowd { Crowd, Group, everyone }
import ./game { Game, Move, Walk }
import ./plazas { Plaza }
import ./shots { Scene }
import ./stones { Stone }

pub fn stone(name: Str) -> Stone { Stone(Int(name[0] - 'a'), Int('7' - name[1])) }

// Reads the photographer's stone, the child's and then the adult's, as in "c1 b1 d1".
fn group(names: Str) -> Group {
  [photographer, child, adult] = names.words().list() else panic("a group has three stones")
  Group { photographer: stone(photographer), child: stone(child), adult: stone(adult) }
}

pub fn scene_of(red: Str, blue: Str = "g1 h1 i1", plaza: Plaza = :noon) -> Scene {
  Scene { plaza, crowd: Crowd { red: group(red), blue: group(blue) } }
}

// Reads a walk such as "Otto e3", or a photobomb such as "Otto e4!".
pub fn move_of(text: Str) -> Move {
  [name, to] = text.words().list() else panic("a move is a name and a stone")
  person = everyone.first_where(someone => someone.name() == name) else panic("no such person")
  walk = Walk { role: person.role, to: stone(to) }
  if to.ends_with("!") { :photobomb(walk) } else { :walk(walk) }
}

// Plays moves such as "Otto d3, Vera f2".
pub fn played(start: Game, moves: Str) -> Game {
  var current = start
  for text in moves.split(',') {
    current = current.try_move(move_of(text)) else panic("{text} isn't legal")
  }

  current
}

// In Lantern Night, the Red Hats then have the Obelisk lined up for the win, and only
// a photobomb stops them.
pub const last_chance = "Rosa c2, Hugo g2, Pip c3, Mimi e3, Rosa a2, Hugo g3, Pip a3"

// In Lantern Night, only Vera to h5 is then a sure win, and it lets the Red Hats take the Dome.
pub const costly_win = "Pip c3, Mimi g3, Rosa a2, Vera f4!, Pip a3, Hugo f3, Otto e1, Vera g5, "
  + "Rosa c2, Hugo g4, Pip c3"
