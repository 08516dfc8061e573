import test_tabs { css }
import ../driving { open_game }

with test_tabs

test "the rules name all that can stop a walk or spoil a shot" {
  tab = open_game("")
  tab.click("Rules")
  expect tab.texts(css("dialog li")) == [
    "Move one person one or two stones, straight or diagonally, through nothing. They hold still for your next turn.",
    "Line up camera, hand and landmark, at any angle. Posers pick the hand height that fits.",
    "Survive one move. If anyone else, or another landmark, is on a stone under the line, the shot is spoiled. If not, click!",
    "Three different landmarks get the album.",
  ]
}
