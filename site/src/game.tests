import test_tabs { BrowserTab, css, open_tab, wait }
import ./player {
  all_match, begin_stroke, call, chalk, chalk_lines, cushion_ends, lines_in, matches,
  older_peak_link, peak_link, points_in, posts, skip_to_end, spots, stroke, trace_out,
}
import ./rules/figures { star }
import ./rules/strokes { Strokes }
import ./rules/vector { Vector }

with test_tabs

const first_stroke = [(100, 400), (200, 100), (300, 400)]
const second_stroke = [(500, 100), (600, 400), (700, 100)]

test "a stroke that begins while the cue is lining up joins the figure, and Undo takes it off" {
  tab = open_tab("/")
  stroke(tab, first_stroke)
  wait(1s)
  expect call(tab) == ["Lining up", "Not finished? Draw again now to add to it."]
  begin_stroke(tab, second_stroke)
  wait(3s)
  tab.pointer_up()
  skip_to_end(tab)
  expect all_match(chalk_lines(tab), [first_stroke, second_stroke])

  tab.click("Undo")
  skip_to_end(tab)
  expect matches(chalk(tab), first_stroke)
}

test "a dot that's added beside a cushion joins the figure, and bumps nothing" {
  tab = open_tab("/")
  stroke(tab, first_stroke)
  trace_out(tab, [(205, 72)])
  expect tab.is_disabled("Restore") and call(tab)[0] == "Shot complete"
  expect chalk(tab).size == 3 and spots(tab).size == 1
}

test "strokes in quick succession stay apart, and one after the strike starts a new figure" {
  tab = open_tab("/")
  tab.click("Clear")
  for post in posts { stroke(tab, post) }
  skip_to_end(tab)
  expect call(tab) == ["Shot complete", "The ball hit all 4 cushions in order, and nothing else."]
  expect all_match(chalk_lines(tab), posts)
  trace_out(tab, first_stroke)
  expect all_match(chalk_lines(tab), [first_stroke])
}

test "the scribble doesn't join strokes, even while one is being drawn" {
  tab = open_tab("/")
  stroke(tab, first_stroke)
  stroke(tab, [(400, 50)])
  begin_stroke(tab, second_stroke)
  drawn: List<List<(Int, Int)>> = [first_stroke, [(400, 50), (400, 50)], second_stroke]
  expect all_match(lines_in(tab, ".sketch"), drawn)
  tab.pointer_up()
  expect all_match(lines_in(tab, ".scribble"), drawn)
}

test "once the ball has been struck, a stroke starts a new figure" {
  tab = open_tab("/")
  stroke(tab, first_stroke)
  wait(1600ms)
  trace_out(tab, second_stroke)
  expect matches(chalk(tab), second_stroke)

  tab.click("Replay")
  expect call(tab) == ["Lining up", "1 cushion, and one ball."]
  trace_out(tab, first_stroke)
  expect matches(chalk(tab), first_stroke)
}

test "Clear empties the table in the middle of a shot, and Undo brings the figure back unbumped" {
  tab = open_tab("/")
  trace_out(tab, star)
  stroke(tab, [(610, 460)])
  wait(2s)
  tab.click("Clear")
  expect call(tab)[0] == "The table is yours"
  expect tab.count(css(".cushion, .chalk, .ball, .beads")) == 0
  expect tab.is_disabled("Replay") and tab.is_disabled("Clear")

  tab.click("Undo")
  skip_to_end(tab)
  expect call(tab)[0] == "Shot complete" and matches(chalk(tab), star)
}

test "cushions that are put away can't be tapped, and a new figure brings them back" {
  tab = open_tab("/")
  trace_out(tab, star)
  tab.click("Chalk only")
  expect tab.count(css(".put-away .cushion")) == 4 and tab.count(css(".put-away .chalk")) == 0
  stroke(tab, [(610, 460)])
  expect call(tab)[0] == "Shot complete"

  tab.click("House")
  expect not tab.is_checked("Chalk only") and tab.count(css(".put-away")) == 0
}

test "a bump brings back the cushions that were put away" {
  tab = open_tab("/")
  trace_out(tab, star)
  tab.click("Chalk only")
  tab.type("Bumped cushion", "Cushion 2")
  expect not tab.is_checked("Chalk only") and tab.count(css(".put-away")) == 0
}

// What's on the table once its shot has played. `cushions` has each one's two ends.
data Table {
  address: Text,
  scribble: List<Vector> = [],
  chalk: List<Vector> = [],
  cushions: List<List<Vector>> = [],
  changes: List<Text> = [],
  mark_count: Int = 0,
}

fn table_in(tab: BrowserTab) -> Table {
  if tab.is_disabled("Replay") { return Table { address: tab.address() } }
  skip_to_end(tab)
  Table {
    address: tab.address(),
    scribble: points_in(tab, ".scribble", "points"),
    chalk: chalk(tab),
    cushions: cushion_ends(tab),
    changes: tab.texts(css(".key li")),
    mark_count: tab.count(css(".marks > *")),
  }
}

fn pick(tab: BrowserTab, sample: Str) -> Table {
  tab.click(sample)
  table_in(tab)
}

test "Redo takes back each Undo, and brings back the very drawing that was made by hand" {
  tab = open_tab("/")
  expect tab.is_disabled("Redo")
  hello = table_in(tab)

  // The wobbles aren't in the address, and the corner by the rail has to move.
  stroke(tab, [(100, 400), (154, 300), (196, 200), (254, 100), (300, 10), (404, 200), (500, 400)])
  drawn = table_in(tab)
  expect drawn.scribble.size > drawn.chalk.size and drawn.mark_count == 1
  picked = pick(tab, "Star")

  tab.click("Undo")
  expect table_in(tab) == drawn
  tab.click("Undo")
  expect table_in(tab).chalk == hello.chalk
  tab.click("Redo")
  expect table_in(tab) == drawn
  tab.click("Redo")
  expect table_in(tab) == picked and tab.is_disabled("Redo")
}

test "a bump leaves Redo alone, and a new figure ends it" {
  tab = open_tab("/")
  first = pick(tab, "Star")
  second = pick(tab, "Cat")
  tab.click("Undo")
  stroke(tab, [(500, 42)])
  expect not tab.is_disabled("Restore")
  tab.click("Redo")
  expect call(tab)[0] == "Lining up" and tab.is_disabled("Restore") and table_in(tab) == second

  tab.click("Undo")
  if each(true, false) { tab.click("Heart") } else { stroke(tab, second_stroke) }
  expect tab.is_disabled("Redo")
  tab.click("Undo")
  expect table_in(tab) == first
}

test "Redo can empty the table again" {
  tab = open_tab("/")
  picked = pick(tab, "Star")
  tab.click("Clear")
  tab.click("Undo")
  expect table_in(tab) == picked
  tab.click("Redo")
  expect call(tab)[0] == "The table is yours" and tab.is_disabled("Redo")
  tab.click("Undo")
  expect table_in(tab) == picked
}

test "Redo keeps the focus, and goes forward as far as Undo went back" {
  set_time_limit(120s)
  tab = open_tab("/")
  var addresses = List<Text>()
  for i in 0..=50 {
    tab.visit("/#{link.encode(Strokes.one([Vector(100, 100), Vector(F64(200 + i), 300)]))}")
    addresses.push(tab.address())
  }

  for _ in 0..50 { tab.click("Undo") }
  expect tab.is_disabled("Undo")
  tab.focus("Redo")
  key = each("enter", "space")
  for address in addresses[1..] {
    tab.press(key)
    expect tab.address() == address
  }

  expect tab.is_disabled("Redo")
}

test "Redo comes back to the address that an older link was opened at" {
  tab = open_tab("/")
  tab.visit(older_peak_link)
  opened = table_in(tab)
  tab.click("Undo")
  tab.click("Redo")
  expect table_in(tab) == opened and opened.address == peak_link
}

type Source = star | house | older_link | clear
type Step = set_out(Source) | undo | redo | bump | restore | replay
type Steps = List<Step> where it.size <= 14

fn click_if_enabled(tab: BrowserTab, button: Str) {
  if not tab.is_disabled(button) { tab.click(button) }
}

fn take_step(tab: BrowserTab, step: Step) {
  has_figure = not tab.is_disabled("Clear")
  match step {
    :set_out(:star) => tab.click("Star")
    :set_out(:house) => tab.click("House")
    :set_out(:older_link) => tab.visit(older_peak_link)
    :set_out(:clear) => click_if_enabled(tab, "Clear")
    :undo => click_if_enabled(tab, "Undo")
    :redo => click_if_enabled(tab, "Redo")
    :bump => if has_figure { tab.type("Bumped cushion", "Cushion 1") }
    :restore => if has_figure { click_if_enabled(tab, "Restore") }
    :replay => click_if_enabled(tab, "Replay")
  }
}

test "Undo and Redo agree with a plain list of the tables that have been seen" (steps: Steps) {
  set_time_limit(120s)
  tab = open_tab(older_peak_link)
  var seen: List<(Source, Table)> = [(:older_link, table_in(tab))], at = 0
  for step in steps {
    take_step(tab, step)
    if step is :set_out(source) and source != seen[at].0 {
      // Undo doesn't stop at a table that was cleared to make way for a figure.
      if seen[at].0 != :clear { at += 1 }
      seen.truncate(at)
      seen.push((source, table_in(tab)))
    } else if (step is :undo and at > 0) or (step is :redo and at < seen.size - 1) {
      at += if step is :undo { -1 } else { 1 }
      expect table_in(tab) == seen[at].1
    }

    expect tab.is_disabled("Undo") == (at == 0) and tab.is_disabled("Redo") == (at == seen.size - 1)
  }
}
