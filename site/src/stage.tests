import test_tabs { wait }
import ./player { color_in, open_game }

with test_tabs

test "the wardrobe, the box, the rug and the radiator are drawn where the rules have them" {
  tab = open_game()
  expect color_in(tab, "#backdrop", 1040, 255) == "#b57b4b"
  expect color_in(tab, "#backdrop", 630, 554) == "#c99c68"
  expect color_in(tab, "#backdrop", 400, 652) == "#b03a4e"
  expect color_in(tab, "#backdrop", 38, 610) == "#93a3b1"
}

test "the cat, the balloons and the foam are drawn where the rules have them" {
  tab = open_game()
  expect color_in(tab, "#actors", 282, 628) == "#f6a44f"
  expect color_in(tab, "#actors", 680, 340) == "#f85973"
  expect color_in(tab, "#actors", 890, 260) == "#f8d359"
  expect color_in(tab, "#actors", 805, 615) != "clear"

  // Above the heap there's only a sign, which fades after her first move.
  expect color_in(tab, "#actors", 805, 595) == "#fff4de"
  tab.press("space")
  wait(5100ms)
  expect color_in(tab, "#actors", 805, 595) == "clear"
}
