import test_tabs
import ./driving { open_game }
import ./helpers { played }
import ./openings { nearly_won }

test "each kind of move has its own sound" {
  (opening, move, cue) = each(
    ("Otto c3, Mimi d4", "Rosa b3", Cue.footsteps),
    ("Pip e3", "Vera g3", :lined_up),
    ("Otto c3", "Mimi d4", :spoiled),
    ("Otto c3", "Vera g3", :shutter),
    (nearly_won, "Mimi h4", Cue.fanfare),
  )

  earlier = played(Game(:noon), opening)
  expect cue_for(earlier, played(earlier, move)) == cue
}

test "muting outlasts a reload" with test_tabs {
  tab = open_game("")
  tab.click("Mute")
  tab.reload()
  expect tab.is_visible("Unmute")
}
