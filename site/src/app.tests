import test_tabs { TestColor, open_tab, role }

test "the plaza is paved in two colors" with test_tabs {
  tab = open_tab("/")
  expect tab.color_at(role(:img, "The plaza"), 450.0, 630.0)
    == TestColor { r: 240, g: 224, b: 191, a: 255 }
  expect tab.color_at(role(:img, "The plaza"), 450.0, 550.0)
    == TestColor { r: 226, g: 205, b: 164, a: 255 }
}

test "Otto wears a red hat, and Vera a blue cap" with test_tabs {
  tab = open_tab("/")
  expect tab.color_at(role(:img, "The plaza"), 358.0, 536.0)
    == TestColor { r: 217, g: 64, b: 46, a: 255 }
  expect tab.color_at(role(:img, "The plaza"), 541.0, 536.0)
    == TestColor { r: 37, g: 104, b: 201, a: 255 }
}
