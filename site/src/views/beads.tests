import test_tabs { css }
import ../player { stroke, tab_with }

with test_tabs

test "a long run of stray contacts is cut short, and the rest are counted" {
  tab = tab_with([
    [
      (100, 100), (100, 400), (900, 400), (900, 340), (200, 340), (200, 280), (900, 280),
      (900, 220),
      (200, 220), (200, 160), (900, 160), (900, 100), (200, 100),
    ],
  ])

  // The ball has 4900 to roll. It meets a rail after 433, and then after every 526: nine in all.
  stroke(tab, [(93, 407), (43, 407)])
  expect tab.texts(css(".beads li")) == List.filled(8, Text("rail")) + ["and 1 more"]
}
