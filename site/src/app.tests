import test_tabs { TestColor, css, open_tab, wait }

with test_tabs

test "the dinosaur is drawn" {
  tab = open_tab("/")
  wait(100ms)
  canvas = tab.bounding_box(css("canvas"))
  flank = tab.color_at(css("canvas"), canvas.width * 0.6, canvas.height * 0.6)
  expect flank == TestColor { r: 0xf4, g: 0xa6, b: 0x59, a: 255 }
}
