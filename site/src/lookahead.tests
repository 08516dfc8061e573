import ./helpers { played }
import ./openings { last_chance, without_last_move }

test "every landmark in every plaza can be photographed from several spots" {
  expect spots_for(each(Plaza.all), each(Landmark.all)).size >= 4
}

test "the search sees a photobomb, its own or the rival's, on the last move that it looks at" {
  book = Guidebook { spots: Landmark.all.map(landmark => spots_for(:night, landmark)) }

  // With only walks, the Blue Caps would be lost here, and the Red Hats would see a win coming.
  threatened = played(Game(:night), last_chance)
  expect book.value(threatened, 1, -beyond_any_value, beyond_any_value) > -win_value
  earlier = played(Game(:night), without_last_move(last_chance))
  expect book.value(earlier, 2, -beyond_any_value, beyond_any_value) < win_value
}
