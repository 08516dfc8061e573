// The openings that several tests play. Each is in Noon, unless it says otherwise.

pub fn without_last_move(opening: Str) -> Str { opening.cut_last(',').0 }

// The Red Hats have the Tower and the Dome, and the Statue lined up.
pub const nearly_won =
  "Pip e3, Vera g3, Otto c3, Hugo i2, Rosa c2, Mimi h2, Pip d3, Vera f3, Otto b3"

// The Red Hats have the Dome lined up for the win. Of the Blue Caps' 22 replies, only Hugo to e4
// spoils it.
pub const one_way_out =
  "Pip c3, Mimi e1, Rosa a2, Vera g3, Pip d3, Hugo g2, Otto a3, Vera f4, Rosa c2"

// The Red Hats have to wait.
pub const red_hemmed_in = "Pip c2, Vera e1, Rosa a1, Mimi d2, Pip b2, Hugo f1, Otto b1, Vera c1, "
  + "Pip a2, Mimi b2, Otto c2, Hugo d1, Pip b1, Mimi a2, Otto b2, Hugo c2"

// The Blue Caps have to wait.
pub const blue_hemmed_in = "Otto e1, Mimi h2, Rosa d1, Hugo g2, Pip f2, Mimi h1, Rosa f3, Hugo h2, "
  + "Pip g2, Mimi i1, Rosa g3, Vera h1, Otto g1, Hugo i2, Rosa h2"

// In Golden Hour, no two skills chose the same reply to this in 200 seeds, if none had a gelato.
pub const skills_differ = "Pip b2, Mimi f4, Otto d2, Vera i3, Pip c3"

// In Golden Hour, the Blue Caps have won.
pub const blue_win =
  "Pip d3, Mimi g3, Otto b2, Hugo f3, Rosa c2, Vera e3, Pip d1, Mimi g2, Rosa d3, Vera g5, Pip c2"

// In Lantern Night, the Red Hats then have the Obelisk lined up for the win, and only
// a photobomb stops them.
pub const last_chance = "Rosa c2, Hugo g2, Pip c3, Mimi e3, Rosa a2, Hugo g3, Pip a3"

// In Lantern Night, only Vera to h5 is then a sure win, and it lets the Red Hats take the Dome.
pub const costly_win = "Pip c3, Mimi g3, Rosa a2, Vera f4!, Pip a3, Hugo f3, Otto e1, Vera g5, "
  + "Rosa c2, Hugo g4, Pip c3"
