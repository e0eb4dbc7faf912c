import test_tabs { BrowserTab, TestColor, css, open_tab, wait }
import ./camera { Camera }
import ./geometry { xy }

with test_tabs

test "the stool is drawn where the bottle will find it" {
  tab = open_tab("/")
  wait(100ms)
  box = tab.bounding_box(css("canvas"))
  seat = Camera.overlooking(:floor).to_screen(xy(112.0, 21.0), xy(box.width, box.height))
  expect tab.color_at(css("canvas"), seat.x, seat.y) == TestColor { r: 226, g: 84, b: 59, a: 255 }
}
