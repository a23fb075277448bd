import test_tabs { open_tab, wait }
import ./player { call, stroke, trace_out }

expect pitch_at(540) == 261.63
expect pitch_at(0).is_near(1046.52, 1e-6)

test "the sound starts off, and a shot plays to its end with it on" with test_tabs {
  tab = open_tab("/")
  tab.set_frame_rate(10)
  expect not tab.is_checked("Sound")
  tab.click("Sound")
  tab.click("Star")
  wait(7s)
  expect tab.is_checked("Sound") and call(tab)[0] == "Shot complete"
}

shared type Ear { notes: List<F64> = [] }

Ear is Speaker {
  fn ring(edit self, frequency: F64, _seconds: F64) { @notes.push(frequency) }
}

test "a ball that drops into a pocket knocks" with test_tabs, Speaker = Ear {} {
  tab = open_tab("/")
  tab.click("Clear")
  trace_out(tab, [(500, 400), (500, 100), (500, 300)])
  stroke(tab, [(500, 90), (545, 90)])
  tab.click("Sound")
  tab.click("Replay")
  wait(4s)
  expect call(tab)[1] == "Cushion 1 was next, but the ball dropped into a pocket."
  expect Speaker.notes[1..] == [98.0]
}
