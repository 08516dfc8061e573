import test_tabs { TestColor, open_tab, role }

test "the plaza is paved in two colors" with test_tabs {
  tab = open_tab("/")
  expect tab.color_at(role(:img, "The plaza"), 450.0, 630.0)
    == TestColor { r: 240, g: 224, b: 191, a: 255 }
  expect tab.color_at(role(:img, "The plaza"), 540.0, 630.0)
    == TestColor { r: 226, g: 205, b: 164, a: 255 }
}
