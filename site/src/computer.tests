// How the computer plays on the page, and when.
import test_tabs { css, open_tab, wait }
import ./driving {
  board_canvas, go, is_eating, open_game, open_save, put_save, red_album, reserves, save_in,
  save_of, stands, start_new_game, status,
}
import ./game { Game }
import ./helpers { dawdling, played }
import ./openings {
  blue_hemmed_in, blue_win, costly_win, last_chance, one_way_out, skills_differ, without_last_move,
}
import ./opponent { Skill }
import ./outing { Rival }

with test_tabs

test "Keen steps into the first shot" {
  tab = open_game("", rival: :computer(:keen))
  expect status(tab) == "Red Hats to move. Pick someone, and line up camera, hand and landmark."
  go(tab, "Otto", "c3")
  expect status(tab) == "Blue Caps to move. They're looking for an angle…"
  expect tab.count(css(".stone")) == 0
  wait(2s)
  expect stands(tab, "Mimi d4")
  expect status(tab)
    == "Red Hats to move. Otto just moved and holds still, so pick one of the others."
  expect tab.is_disabled("Otto") and tab.is_enabled("Pip")
}

test "the computer plays at the skill that was chosen" {
  set_time_limit(120s)
  (skill, opening, stone, reply) = each(
    // Dawdling has finished its gelato here, and the other two would play Mimi to h2.
    (Skill.dawdling, "Otto b2, Mimi g2, Rosa c2, Vera f1", "d3", "Mimi e4"),
    (Skill.keen, without_last_move(skills_differ), "c3", "Mimi h2"),
    (Skill.ruthless, without_last_move(skills_differ), "c3", "Mimi g3"),
  )

  tab = open_game(opening, rival: :computer(skill), plaza: :sunset)
  go(tab, "Pip", stone)
  wait(3s)
  expect stands(tab, reply)
}

test "Keen and Ruthless answer with a sure win, and then get the album" {
  set_time_limit(120s)
  tab = open_game(costly_win, rival: :computer(each(Skill.keen, Skill.ruthless)), plaza: :night)
  wait(3s)
  expect stands(tab, "Vera h5") and tab.texts(css(".score")) == ["2 of 3", "2 of 3"]
  go(tab, "Otto", "e2")
  expect status(tab).starts_with("The Blue Caps get the album!")
}

test "Keen and Ruthless photobomb for a sure win, though a walk would block" {
  set_time_limit(120s)
  opening = "Pip c2, Mimi g2, Otto a3, Vera f2, Pip d3, Hugo f1, Rosa c2, Mimi i2, Pip c3, "
    + "Hugo d1, Rosa b1"
  expect played(Game(:sunset), "{opening}, Vera d4").new_photo() is none

  tab = open_game(opening, rival: :computer(each(Skill.keen, Skill.ruthless)), plaza: :sunset)
  wait(3s)
  expect status(tab)
    == "Photobomb! Vera dashed to c2. Red Hats to move. "
      + "The Blue Caps have the Statue lined up for the win. No move stops them."
}

test "at every skill, the computer makes the one move that spoils a winning photograph" {
  set_time_limit(120s)
  tab = open_game(without_last_move(one_way_out), rival: :computer(each(Skill.all)))
  go(tab, "Rosa", "c2")
  expect tab.is_visible("Pip is lined up with the Dome. Hold it!")
  wait(3s)
  expect stands(tab, "Hugo e4") and tab.is_visible("Hugo is in the way of the Dome!")
  expect tab.texts(css(".tour.red .score")) == ["2 of 3"]
}

test "at every skill, the computer photobombs a winning photograph that no walk spoils" {
  set_time_limit(120s)
  tab = open_game(last_chance, rival: :computer(each(Skill.all)), plaza: :night)
  expect reserves(tab) == ["Photobomb in hand", "Photobomb in hand"]
  wait(3s)
  expect stands(tab, "Mimi a4") and tab.texts(css(".score")) == ["2 of 3", "1 of 3"]
  expect reserves(tab) == ["Photobomb in hand", "Photobomb used"]
  expect status(tab).starts_with("Photobomb! Mimi dashed to a4. Red Hats to move.")
}

test "the computer stops once it has won, and Undo takes back just the losing move" {
  tab = open_game(without_last_move(blue_win), rival: dawdling, plaza: :sunset)
  go(tab, "Pip", "c2")
  wait(3s)
  expect tab.texts(css("dialog h2, dialog p"))
    == ["The Blue Caps get the album!", "Golden Hour, in 5 moves."]
  tab.click("Close")
  tab.click("Undo")
  expect stands(tab, "Rosa d3, Pip d1, Otto b2, Hugo f3, Mimi g2, Vera g5")
  expect tab.texts(css(".tour.blue .score")) == ["2 of 3"]
}

test "the computer never moves for a friend" {
  tab = open_game("Otto c3")
  wait(3s)
  expect stands(tab, "Hugo h1, Mimi f2, Vera g1") and tab.is_enabled("Hugo")
}

test "a computer that's hemmed in waits, and Undo takes back the move before that too" {
  set_time_limit(120s)
  tab = open_game(without_last_move(blue_hemmed_in), rival: :computer(:keen))
  go(tab, "Rosa", "h2")
  wait(3s)
  after_waiting = "Red Hats to move. Rosa just moved and holds still, so pick one of the others."
  expect stands(tab, "Hugo i2, Mimi i1, Vera h1") and status(tab) == after_waiting
  tab.reload()
  expect stands(tab, "Hugo i2, Mimi i1, Vera h1") and status(tab) == after_waiting
  tab.click("Undo")
  expect stands(tab, "Rosa g3") and status(tab).starts_with("Red Hats to move.")
}

test "undoing while the computer thinks calls off its move" {
  set_time_limit(120s)
  tab = open_game("Otto c3", rival: :computer(:keen))
  tab.click("Undo")
  wait(5s)
  expect stands(tab, "Rosa b1, Pip d2, Otto c1, Hugo h1, Mimi f2, Vera g1")
  expect tab.is_disabled("Undo")
}

test "a new game while the computer thinks calls off its move" {
  set_time_limit(120s)
  tab = open_game("", rival: :computer(:keen))
  go(tab, "Otto", "c3")
  expect status(tab) == "Blue Caps to move. They're looking for an angle…"
  start_new_game(tab, "Golden Hour")
  wait(5s)
  expect stands(tab, "Golden Hour")
  expect stands(tab, "Rosa b1, Pip d2, Otto c1, Hugo h1, Mimi f2, Vera g1")
  expect status(tab).starts_with("Red Hats to move.") and tab.is_disabled("Undo")
}

test "the computer doesn't answer again, if another window has just saved its answer" {
  tab = open_game("", rival: :computer(:dawdling))
  go(tab, "Otto", "c3")
  put_save(tab, save_of("Otto c3, Hugo h2", :computer(:dawdling)), is_heard: false)
  wait(3s)
  expect stands(tab, "Hugo h2, Mimi f2, Vera g1")
}

test "a tab that only heard of a move gives the other time to answer, and then answers itself" {
  rival = Rival.computer(:keen)
  tab = open_game("", rival: rival)
  put_save(tab, save_of("Otto c3", rival))
  wait(2s)
  expect stands(tab, "Otto c3") and stands(tab, "Mimi f2")
  wait(2s)
  expect stands(tab, "Mimi d4")

  // A move that's made here is answered as soon as ever.
  go(tab, "Rosa", "b3")
  wait(2s)
  expect status(tab).starts_with("Red Hats to move.")
}

test "two tabs share a game, and the computer answers only once" {
  set_time_limit(120s)
  first = open_game("", rival: :computer(:keen))
  second = open_tab("/")
  second.set_frame_rate(10)
  second.click("Otto")
  go(first, "Otto", "c3")
  wait(5s)
  expect second.count(css(".destination")) == 0
  expect first.name_of(css(board_canvas)) == second.name_of(css(board_canvas))
  second.reload()
  expect stands(second, "Rosa b1, Pip d2, Otto c3") and second.is_enabled("Pip")
}

test "a newcomer's first shot is taken, which finishes the gelato until Undo" {
  set_time_limit(120s)
  tab = open_save(none)
  expect is_eating(tab)
  go(tab, "Otto", "c3")
  expect is_eating(tab)
  wait(3s)
  expect red_album(tab) == ["Tower"] and not stands(tab, "Mimi d4") and not is_eating(tab)
  tab.click("Undo")
  expect stands(tab, "Rosa b1, Pip d2, Otto c1, Hugo h1, Mimi f2, Vera g1") and is_eating(tab)
}

test "a preview takes no notice of the gelato, and Dawdling keeps its photobomb" {
  set_time_limit(120s)
  tab = open_game("Rosa c2, Hugo g2", rival: dawdling, plaza: :night)
  tab.click("Pip")
  tab.hover("Pip to c3")
  expect status(tab).ends_with("Only their photobomb stops you.") and is_eating(tab)
  tab.click("Pip to c3")
  wait(3s)
  expect red_album(tab) == ["Dome"] and reserves(tab)[1] == "Photobomb in hand"
}

test "a block brings another gelato, after a reload and in another tab too, until Undo" {
  set_time_limit(120s)
  tab = open_game("Rosa c2, Hugo g2, Pip c3, Mimi e2", rival: dawdling, plaza: :night)
  other = open_tab("/")
  other.set_frame_rate(10)
  expect red_album(tab) == ["Dome"] and not is_eating(tab) and not is_eating(other)
  go(tab, "Rosa", "a2")
  wait(3s)
  expect stands(tab, "Hugo e4") and is_eating(tab) and is_eating(other)
  tab.reload()
  expect is_eating(tab)
  expect save_in(tab)
    == save_of("Rosa c2, Hugo g2, Pip c3, Mimi e2, Rosa a2, Hugo e4", dawdling, plaza: :night)
  tab.click("Undo")
  wait(200ms)
  expect not is_eating(tab) and not is_eating(other)
}

test "a photobomb brings another gelato, and the next shot is taken" {
  set_time_limit(120s)
  opening = "Otto c3, Hugo g2, Rosa a1, Mimi f1, Otto b4, Hugo c6!"
  tab = open_game(opening, rival: dawdling, plaza: :night)
  expect red_album(tab) == ["Tower"] and is_eating(tab)
  go(tab, "Pip", "e2")
  wait(3s)
  expect red_album(tab) == ["Tower", "Fountain"] and not is_eating(tab)
}

test "a photograph that no move stops finishes the gelato too" {
  set_time_limit(120s)
  tab = open_game("", rival: dawdling, plaza: :sunset)
  tab.click("Otto")
  tab.hover("Otto to b2")
  expect status(tab).ends_with("No move stops you.") and is_eating(tab)
  tab.click("Otto to b2")
  wait(3s)
  expect red_album(tab) == ["Statue"] and not is_eating(tab)
}

test "Dawdling keeps its gelato if nothing is lined up" {
  set_time_limit(120s)
  tab = open_game("", rival: dawdling)
  go(tab, "Pip", "d3")
  wait(3s)
  expect status(tab).starts_with("Red Hats to move.") and is_eating(tab)
}

test "Keen and Ruthless have no gelato, and step into the first shot" {
  set_time_limit(120s)
  tab = open_game("", rival: each(Rival.computer(:keen), Rival.computer(:ruthless)))
  expect not is_eating(tab)
  go(tab, "Otto", "c3")
  wait(3s)
  expect stands(tab, "Mimi d4") and not is_eating(tab)
}

test "with a gelato, Dawdling still spoils a winning photograph" {
  set_time_limit(120s)
  tab = open_game(
    "Otto c3, Vera i3, Rosa a2, Mimi g3, Otto a3, Hugo i2, Pip c3, Mimi f4, Otto b3, Hugo i1",
    rival: dawdling,
  )
  expect red_album(tab).size == 2 and is_eating(tab)
  go(tab, "Pip", "e3")
  expect tab.is_visible("Pip is lined up with the Fountain. Hold it!")
  wait(3s)
  expect red_album(tab).size == 2 and is_eating(tab)
  expect status(tab).starts_with("Red Hats to move.")
}
