import test_tabs { css, open_tab, wait }
import ./player { call, chalk, open_finished, skip_to_end, stroke, tab_with }
import ./rules/figures { tangle }
import ./rules/strokes { Strokes }

expect pitch_at(540) == 261.63
expect pitch_at(0).is_near(1046.52, 1e-6)

test "the sound starts off, and a shot plays to its end with it on" with test_tabs {
  tab = open_tab("/")
  tab.set_frame_rate(10)
  expect not tab.is_checked("Sound")
  tab.click("Sound")
  tab.click("Star")
  wait(7s)
  expect tab.is_checked("Sound") and call(tab)[0] == "Shot complete"
}

shared type Ear { notes: List<F64> = [] }

Ear is Speaker {
  fn ring(edit self, frequency: F64, _seconds: F64) { @notes.push(frequency) }
}

test "a ball that drops into a pocket knocks" with test_tabs, Speaker = Ear {} {
  tab = tab_with([[(500, 400), (500, 100), (500, 300)]])
  stroke(tab, [(500, 90), (545, 90)])
  tab.click("Sound")
  tab.click("Replay")
  wait(4s)
  expect call(tab)[1] == "Cushion 1 was next, but the ball dropped into a pocket."
  expect Speaker.notes[1..] == [98.0]
}

test "each cushion rings once and in order, however few frames there are"
    with test_tabs, Speaker = Ear {} {
  set_time_limit(120s)
  tab = open_finished(Strokes.one(tangle(1, 14, 60)))
  tab.set_frame_rate(each(2, 30))
  line = chalk(tab)
  tab.click("Sound")
  tab.click("Replay")
  wait(10s)
  expect call(tab)[0] == "Shot complete"
  expect Speaker.notes[1..] == line[1..line.size - 1].map(bend => pitch_at(bend.y))
}

test "only a ball that's rolling is heard, and only with the sound on"
    with test_tabs, Speaker = Ear {} {
  tab = open_tab("/")
  tab.set_frame_rate(10)
  tab.click("Star")
  wait(7s)
  expect Speaker.notes == [] and tab.count(css(".planned")) == 4

  // Turning the sound on plays one note. Skipping about and twisting a cushion play none.
  tab.click("Sound")
  tab.click("Replay")
  skip_to_end(tab)
  tab.type("Bumped cushion", "Cushion 2")
  tab.type("Twist", "-9")
  wait(1s)
  expect Speaker.notes.size == 1

  tab.click("Replay")
  wait(7s)
  expect Speaker.notes.size == 1 + tab.count(css(".planned, .stray"))
  expect Speaker.notes.count(note => note == 98.0) == tab.count(css(".stray")) > 0
}
