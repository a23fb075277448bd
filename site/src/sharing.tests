import test_tabs { BrowserTab, css, open_blank_tab, open_tab, wait }
import ./player {
  all_match, call, chalk, chalk_lines, cushion_ends, dotted, jobs, matches, peak_link, points_in,
  skip_to_end, spots, stroke, tab_with, trace_out,
}
import ./rules/figures { star }
import ./rules/vector { Vector }

with test_tabs

const unreadable = "That link's figure couldn't be read, so here's one of ours."

// A link of the kind that people have already sent, and its figure.
const old_link = "/#AMgBkAGQAGQCWAGQAyAAZA"
const zigzag = [(200, 400), (400, 100), (600, 400), (800, 100)]

fn code_in(address: Str) -> Text { address.cut('#').1 else panic("{address} holds no figure") }

fn copy_code(tab: BrowserTab) -> Text {
  tab.click("Copy link")
  code_in(tab.copied() else panic("no link was copied"))
}

test "a friend who opens a copied link sees the same chalk line" {
  tab = open_tab("/")
  code = copy_code(tab)
  skip_to_end(tab)

  friend = open_tab("/#{code}", browser: "friend")
  skip_to_end(friend)
  expect chalk(friend) == chalk(tab) and chalk(tab).size > 30
  expect not friend.is_visible(unreadable)
}

test "a reload keeps the figure that's on the table, even after Undo" {
  tab = open_tab("/")
  trace_out(tab, star)
  tab.click("Cat")
  tab.click("Undo")
  tab.reload()
  skip_to_end(tab)
  expect matches(chalk(tab), star)
}

test "a link that's opened in the same tab replaces the figure" {
  tab = open_tab("/")
  tab.visit("/#AGQAZAH0AMgAZAEs")
  skip_to_end(tab)
  expect matches(chalk(tab), [(100, 100), (500, 200), (100, 300)])
}

test "a damaged link says so, and the page still works" {
  tab = open_tab("/#AGQAZAH")
  expect tab.is_visible(unreadable)
  skip_to_end(tab)
  expect call(tab)[0] == "Shot complete"
}

fn open_behind(address: Str) -> BrowserTab {
  tab = open_blank_tab()
  tab.set_frame_rate(2)
  tab.hide()
  tab.visit(address)
  tab
}

test "a cut link that's opened behind another tab warns when it's seen, and a whole one doesn't" {
  is_cut = each(true, false)
  tab = open_behind(if is_cut { peak_link[..peak_link.size - 3] } else { peak_link })
  wait(10s)
  tab.show()
  expect tab.is_visible(unreadable) == is_cut
  wait(4s)
  expect tab.is_visible(unreadable) == is_cut
}

type CutSize = Int where 0 <= it <= 17
type Milliseconds = Int where 0 <= it <= 20_000
type Arrivals = List<(CutSize, Milliseconds)> where 1 <= it.size <= 3

// Each arrival is a link with some of its end cut off, and how long the tab then stays hidden.
test "whenever a tab is first seen, it warns for five seconds just if its link is cut" (
  arrivals: Arrivals,
) {
  set_time_limit(120s)
  tab = open_behind("/")
  for (cut, hidden_for) in arrivals {
    tab.visit(peak_link[..peak_link.size - cut])
    wait(Duration.from_ms(hidden_for))
  }

  tab.show()
  is_cut = arrivals[arrivals.size - 1].0 > 0
  expect tab.is_visible(unreadable) == is_cut
  wait(5s)
  expect tab.is_visible(unreadable) == is_cut
  wait(1m)
  expect not tab.is_visible(unreadable)
}

test "there's no link to an empty table" {
  tab = open_tab("/")
  tab.click("Clear")
  expect tab.is_disabled("Copy link") and tab.count(css(".cushion")) == 0
}

test "a link that's copied while a cushion is bumped has the figure without the bump" {
  tab = open_tab("/")
  trace_out(tab, star)
  tab.type("Bumped cushion", "Cushion 2")
  code = copy_code(tab)

  friend = open_tab("/#{code}", browser: "friend")
  skip_to_end(friend)
  expect call(friend)[0] == "Shot complete" and matches(chalk(friend), star)
}

test "a stroke that comes to a single point is still there after a reload" {
  tab = open_tab("/")
  stroke(tab, [(300, -38), (300, -3)])
  tab.reload()
  expect not tab.is_visible(unreadable) and call(tab)[0] == "No shot in that"
}

test "a link that has lost its last corner isn't taken for a shorter figure" {
  code = copy_code(open_tab(old_link))
  whole = open_tab("/#{code}", browser: "friend")
  skip_to_end(whole)
  expect matches(chalk(whole), zigzag) and not whole.is_visible(unreadable)

  clipped = open_tab("/#{code[..code.size - 6]}", browser: "another friend")
  expect clipped.is_visible(unreadable)
}

// Opens each cut of a link that leaves something after the "#", and then the whole of it.
fn expect_whole_or_nothing(code: Str, whole: [List<Vector>]) {
  friend = open_tab("/", browser: "friend")
  skip_to_end(friend)
  signature = chalk_lines(friend)
  for size in 1..=code.size {
    friend.visit("/#{code[..size]}")
    is_cut = size < code.size
    expect friend.is_visible(unreadable) == is_cut
    skip_to_end(friend)
    expect chalk_lines(friend) == if is_cut { signature[..] } else { whole }

    // Each cut has to earn a warning of its own.
    wait(1m)
    expect not friend.is_visible(unreadable)
  }
}

test "wherever a copied link is cut, the page warns and shows its own figure" {
  set_time_limit(120s)
  tab = open_tab(old_link)
  skip_to_end(tab)
  expect_whole_or_nothing(copy_code(tab), [chalk(tab)])
}

test "wherever the address is cut, the page warns and shows its own figure" {
  set_time_limit(480s)
  tab = open_tab(old_link)
  tab.click("Hello")
  skip_to_end(tab)
  expect_whole_or_nothing(code_in(tab.address()), [chalk(tab)])
}

test "a link opens with all its strokes and dots, or not at all" {
  set_time_limit(120s)
  tab = tab_with(dotted, keeps_drawing: true)
  code = copy_code(tab)
  expect_whole_or_nothing(code, chalk_lines(tab))

  friend = open_tab("/#{code}", browser: "another friend")
  skip_to_end(friend)
  expect all_match(chalk_lines(friend), [dotted[0], dotted[2]])
    and matches(spots(friend), dotted[1])
  expect jobs(friend) == ["wipes", "dabs", "chalks"]
  expect cushion_ends(friend) == cushion_ends(tab)
}

test "Undo and Redo keep the strokes apart, on the table and in the address" {
  tab = tab_with(dotted, keeps_drawing: true)
  address = tab.address()
  for _ in 0..2 { tab.click("Undo") }
  skip_to_end(tab)
  expect all_match(chalk_lines(tab), dotted[..1]) and spots(tab) == []
  expect tab.address() == "/#2.AZAA-gGQAZA"

  for _ in 0..2 { tab.click("Redo") }
  skip_to_end(tab)
  expect all_match(chalk_lines(tab), [dotted[0], dotted[2]]) and matches(spots(tab), dotted[1])
  expect tab.address() == address
}

test "a link to the same corners in other strokes is another figure" {
  tab = open_tab(peak_link)
  tab.visit("/#3.AMgBkIH0AGQDIAGQ")
  skip_to_end(tab)
  expect matches(chalk(tab), [(500, 100), (800, 400)]) and matches(spots(tab), [(200, 400)])
}

test "a link that was sent before links had a count still opens" {
  tab = open_tab(old_link)
  skip_to_end(tab)
  expect matches(chalk(tab), zigzag) and not tab.is_visible(unreadable)
  expect call(tab) == ["Shot complete", "The ball hit both cushions in order, and nothing else."]
}

test "a link whose corners have to move for a line always puts them in the same places" {
  tab = open_tab("/#6.ATcAgAFOAT2AMgGcAlMAr4DvAVUDtgFt")
  skip_to_end(tab)
  expect chalk_lines(tab) == [
    [Vector(311, 128), Vector(328.8, 314)],
    [Vector(50, 376), Vector(595, 175)],
    [Vector(244, 349.7), Vector(950, 365)],
  ]
}

test "a link whose corners have to move for a dot always puts them in the same places" {
  tab = open_tab("/#5.AFUA6wO2AOuCoQEOgQIBMQAyATE")
  skip_to_end(tab)
  expect chalk_lines(tab)
    == [[Vector(85, 235), Vector(950, 235)], [Vector(258, 284), Vector(50, 305)]]
  expect spots(tab) == [Vector(678, 278.7)]
}

test "an older link to the figure that's on the table leaves its scribble alone" {
  tab = open_tab("/")
  tab.click("Heart")
  scribble = points_in(tab, ".scribble", "points")
  (_, some(corners)) = code_in(tab.address()).cut('.') else panic("the address has no count")
  tab.visit("/#{corners}")
  expect points_in(tab, ".scribble", "points") == scribble and scribble.size > 100
}

test "an empty table comes back as the page's own figure, with no warning" {
  tab = open_tab(old_link)
  tab.click("Clear")
  tab.reload()
  expect not tab.is_visible(unreadable) and tab.count(css(".cushion")) > 30
}
