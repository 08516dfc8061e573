// Short ways for tests to write stones and scenes.
import ./crowd { Crowd, Group }
import ./plazas { Plaza }
import ./shots { Scene }
import ./stones { Stone }

pub fn stone(name: Str) -> Stone { Stone(Int(name[0] - 'a'), Int('7' - name[1])) }

// Reads the photographer's stone, the child's and then the adult's, as in "c1 b1 d1".
fn group(names: Str) -> Group {
  [photographer, child, adult] = names.words().list() else panic("a group has three stones")
  Group { photographer: stone(photographer), child: stone(child), adult: stone(adult) }
}

pub fn scene_of(red: Str, blue: Str = "g1 h1 i1", plaza: Plaza = :noon) -> Scene {
  Scene { plaza, crowd: Crowd { red: group(red), blue: group(blue) } }
}
