import test_tabs { css }
import ../driving { open_game, stands }

with test_tabs

test "a new game starts only when its form is sent" {
  tab = open_game("Otto c3")
  tab.click("New game")
  tab.click("Lantern Night")
  tab.click("Cancel")
  expect stands(tab, "Otto c3")
  tab.click("New game")
  expect tab.is_checked("Noon on the Campo") and tab.is_checked("A friend")
  tab.click("Golden Hour")
  tab.click("Keen")
  tab.click("Start")
  expect stands(tab, "Tower b7") and stands(tab, "Otto c1")
  expect tab.texts(css(".tour header small")) == ["you", "keen"]
}

test "the chosen plaza and rival have a tick, and no others do" {
  tab = open_game("")
  tab.click("New game")
  for chosen in [["Golden Hour", "Keen"], ["Lantern Night", "Ruthless"]] {
    for title in chosen { tab.click(title) }
    expect tab.bounding_boxes(css(".tick svg")).size == 2
    expect chosen.all(title => tab.is_visible(css(`label:has([aria-label="` + title + `"]) .tick`)))
  }
}

test "each rival on the form starts a game against that rival" {
  tab = open_game("")
  for title in ["Dawdling", "Keen", "Ruthless", "A friend"] {
    tab.click("New game")
    tab.click(title)
    tab.click("Start")
    expect tab.texts(css(".tour.blue header small")).join("")
      == if title == "A friend" { "" } else { title.lower_ascii() }
  }
}
