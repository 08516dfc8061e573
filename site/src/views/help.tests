import test_tabs { css }
import ../driving { open_game }

with test_tabs

test "the rules name all that can stop a walk or spoil a shot" {
  tab = open_game("")
  tab.click("Rules")
  expect tab.texts(css("dialog li")) == [
    "Move one person one or two stones, straight or diagonally, through nothing. They hold still for your next turn.",
    "Line up camera, hand and landmark, at any angle. Posers pick the hand height that fits.",
    "Survive one move. If anyone else, or another landmark, is on a stone under the line, the shot is spoiled. If not, click!",
    "Photobomb once in a game. In place of a walk, dash up to four steps, straight or diagonally, turning as you like but through nothing, and then hold still. Your rivals must have a shot lined up, and none once you've dashed. A move that could be walked is a walk, and costs nothing.",
    "Three different landmarks get the album.",
  ]
}

test "the rules explain the gelato, apart from the rules of the game" {
  tab = open_game("")
  tab.click("Rules")
  expect tab.texts(css("dialog ol + p")) == [
    "Dawdling starts with a gelato, and lets you take your shot while it has one, unless that would win the game. Any photograph of yours finishes the gelato, and Dawdling gets another whenever it spoils your shot.",
  ]
}
