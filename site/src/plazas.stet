// The five landmarks, and the plazas that they stand in.
import json { Json }
import ./stones { Stone }

// Every height in the game is measured up from the cameras' lenses. The tallest comes first.
pub table Landmark | title: Str | height: u8 | caption: Str {
  tower            | "Tower"    | 12         | "Holding up the Tower"
  dome             | "Dome"     | 10         | "Lifting the Dome's lid"
  obelisk          | "Obelisk"  | 9          | "Ouch, the Obelisk!"
  statue           | "Statue"   | 8          | "High five, Statue"
  fountain         | "Fountain" | 6          | "Plugging the Fountain"
}

pub table Plaza | title: Str {
  noon          | "Noon on the Campo"
  sunset        | "Golden Hour"
  night         | "Lantern Night"
}

pub Plaza is Json

// Many layouts are a race that whoever starts wins, so try a new one by letting the computer play
// itself.
pub table site_of(plaza: Plaza, landmark: Landmark) -> Stone {
  :noon   | :tower    => Stone(4, 0)
  :noon   | :dome     => Stone(7, 0)
  :noon   | :obelisk  => Stone(6, 2)
  :noon   | :statue   => Stone(0, 3)
  :noon   | :fountain => Stone(8, 3)
  :sunset | :tower    => Stone(1, 0)
  :sunset | :dome     => Stone(7, 0)
  :sunset | :obelisk  => Stone(4, 0)
  :sunset | :statue   => Stone(1, 4)
  :sunset | :fountain => Stone(7, 4)
  :night  | :tower    => Stone(6, 0)
  :night  | :dome     => Stone(2, 0)
  :night  | :obelisk  => Stone(0, 2)
  :night  | :statue   => Stone(8, 1)
  :night  | :fountain => Stone(8, 4)
}

pub fn Plaza.has_landmark_on(self, stone: Stone) -> Bool {
  claim result == any landmark: Landmark { site_of(self, landmark) == stone }

  Landmark.all.any(landmark => site_of(self, landmark) == stone)
}
