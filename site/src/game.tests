import test_tabs { css, open_tab, wait }
import ./player { begin_stroke, call, chalk, follows, skip_to_end, star, stroke, trace_out }

with test_tabs

const first_stroke = [(100, 400), (200, 100), (300, 400)]
const second_stroke = [(500, 100), (600, 400), (700, 100)]

test "a stroke that begins while the cue is lining up joins the figure, and Undo takes it off" {
  tab = open_tab("/")
  stroke(tab, first_stroke)
  wait(1s)
  expect call(tab) == ["Lining up", "Not finished? Draw again now to add to it."]
  begin_stroke(tab, second_stroke)
  wait(3s)
  tab.pointer_up()
  skip_to_end(tab)
  expect follows(chalk(tab), first_stroke[..] + second_stroke)

  tab.click("Undo")
  skip_to_end(tab)
  expect follows(chalk(tab), first_stroke)
}

test "a dot that's added beside a cushion joins the figure, and bumps nothing" {
  tab = open_tab("/")
  stroke(tab, first_stroke)
  trace_out(tab, [(205, 72)])
  expect tab.is_disabled("Restore") and call(tab)[0] == "Shot complete"
  expect chalk(tab).size == 4
}

test "once the ball has been struck, a stroke starts a new figure" {
  tab = open_tab("/")
  stroke(tab, first_stroke)
  wait(1600ms)
  trace_out(tab, second_stroke)
  expect follows(chalk(tab), second_stroke)

  tab.click("Replay")
  expect call(tab) == ["Lining up", "1 cushion, and one ball."]
  trace_out(tab, first_stroke)
  expect follows(chalk(tab), first_stroke)
}

test "Clear empties the table in the middle of a shot, and Undo brings the figure back unbumped" {
  tab = open_tab("/")
  trace_out(tab, star)
  stroke(tab, [(610, 460)])
  wait(2s)
  tab.click("Clear")
  expect call(tab)[0] == "The table is yours"
  expect tab.count(css(".cushion, .chalk, .ball, .beads")) == 0
  expect tab.is_disabled("Replay") and tab.is_disabled("Clear")

  tab.click("Undo")
  skip_to_end(tab)
  expect call(tab)[0] == "Shot complete" and follows(chalk(tab), star)
}

test "cushions that are put away can't be tapped, and a new figure brings them back" {
  tab = open_tab("/")
  trace_out(tab, star)
  tab.click("Chalk only")
  expect tab.count(css(".put-away .cushion")) == 4 and tab.count(css(".put-away .chalk")) == 0
  stroke(tab, [(610, 460)])
  expect call(tab)[0] == "Shot complete"

  tab.click("House")
  expect not tab.is_checked("Chalk only") and tab.count(css(".put-away")) == 0
}

test "a bump brings back the cushions that were put away" {
  tab = open_tab("/")
  trace_out(tab, star)
  tab.click("Chalk only")
  tab.type("Bumped cushion", "Cushion 2")
  expect not tab.is_checked("Chalk only") and tab.count(css(".put-away")) == 0
}
