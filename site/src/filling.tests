// Fill the table, from the button to the chalk and the address.
import math { tau }
import test_tabs { BrowserTab, css, open_tab }
import ./player {
  all_match, begin_stroke, call, chalk, chalk_lines, jobs, leads, lines_in, skip_to_end, spots,
  stroke, tab_with, trace_out,
}
import ./rules/figures { broken_up, points, strokes_of, tangle }
import ./rules/link
import ./rules/segment { runs_through }
import ./rules/strokes { Strokes }
import ./rules/vector { Vector }

with test_tabs

const fill = "Fill the table"

const refusal = "Filling would lose a line or a dot, so the table is left as it is."

const small_link = "/#3.AGQAyACWAGQAyADI"
const large_link = "/#3.ARgB6gH0ADIC0AHq"
const small_peak = [(100, 200), (150, 100), (200, 200)]
const large_peak = [(280, 490), (500, 50), (720, 490)]

fn play_after(tab: BrowserTab, button: Str) {
  tab.click(button)
  expect call(tab)[0] == "Lining up"
  skip_to_end(tab)
  expect call(tab)[0] == "Shot complete"
}

test "a small peak fills the table, in one step for Undo and Redo" {
  tab = open_tab(small_link)
  play_after(tab, fill)
  expect chalk(tab) == points(large_peak) and tab.address() == large_link and tab.is_disabled(fill)
  tab.click("Copy link")
  expect tab.copied() is some(copied) and copied.ends_with(large_link)

  play_after(tab, "Undo")
  expect chalk(tab) == points(small_peak) and tab.address() == small_link
  expect not tab.is_disabled(fill) and tab.is_disabled("Undo")

  play_after(tab, "Redo")
  expect chalk(tab) == points(large_peak) and tab.address() == large_link and tab.is_disabled(fill)
}

test "a wide figure goes by its width" {
  tab = open_tab("/#3.AGQAZABnAIIAqgBk")
  play_after(tab, fill)
  expect chalk(tab) == points([(50, 77), (89, 463), (950, 77)])
}

test "an upright goes by its height" {
  tab = open_tab("/#2.AMgAZADIANI")
  play_after(tab, fill)
  expect chalk(tab) == points([(500, 50), (500, 490)]) and tab.count(css(".cushion")) == 0
}

test "strokes and dots stay apart, and Keep drawing adds to the large figure" {
  small: List<List<(Int, Int)>> = [[(100, 150), (100, 200)], [(100, 90)], [(200, 150), (200, 200)]]
  tab = tab_with(small, keeps_drawing: true)
  play_after(tab, fill)
  uprights = [points([(300, 290), (300, 490)]), points([(700, 290), (700, 490)])]
  expect chalk_lines(tab) == uprights and spots(tab) == points([(300, 50)])
  expect jobs(tab) == ["wipes", "dabs", "chalks"] and tab.is_checked("Keep drawing")

  trace_out(tab, [(850, 150)])
  expect chalk_lines(tab) == uprights and spots(tab) == points([(300, 50), (850, 150)])
}

test "corners that were moved or dropped get another chance" {
  tab = open_tab("/#7.AGQAZABsAIwAdABkAHwAjACEAGQAjACMAJQAZA")
  expect tab.count(css(".cushion")) == 4
  expect tab.count(css(".play .moved")) == 1 and tab.count(css(".play .dropped")) == 1

  play_after(tab, fill)
  expect tab.count(css(".cushion")) == 5 and tab.count(css(".marks > *")) == 0
  expect chalk(tab)
    == points([(236, 50), (324, 490), (412, 50), (500, 490), (588, 50), (676, 490), (764, 50)])
}

test "the large figure starts with nothing bumped, and with Chalk only off" {
  tab = open_tab(small_link)
  tab.type("Bumped cushion", "Cushion 1")
  tab.click("Chalk only")
  expect tab.count(css(".cushion.bumped")) == 1 and tab.is_checked("Chalk only")

  play_after(tab, fill)
  expect tab.count(css(".cushion.bumped")) == 0 and not tab.is_checked("Chalk only")
  expect chalk(tab) == points(large_peak)
}

test "with Keep drawing off, a stroke that's begun at once starts a new figure" {
  tab = open_tab(small_link)

  // A figure that's just been drawn was still taking strokes when it was enlarged.
  if each(true, false) { stroke(tab, [(600, 100), (650, 200), (700, 100)]) }
  tab.click(fill)
  expect call(tab) == ["Lining up", "1 cushion, and one ball."]
  trace_out(tab, small_peak)
  expect all_match(chalk_lines(tab), [small_peak]) and not tab.is_checked("Keep drawing")
}

test "a stroke that's held while the table is filled joins the small figure" {
  tab = open_tab(small_link)
  tab.click("Keep drawing")
  begin_stroke(tab, [(600, 100), (700, 300)])
  tab.press_in(fill, "enter")
  tab.pointer_up()
  skip_to_end(tab)
  expect chalk_lines(tab) == [points(small_peak), points([(600, 100), (700, 300)])]
  expect tab.address() == "/#5.AGQAyACWAGQAyADIglgAZAK8ASw"

  play_after(tab, "Undo")
  expect chalk_lines(tab) == [points(large_peak)] and tab.address() == large_link
  play_after(tab, "Undo")
  expect chalk_lines(tab) == [points(small_peak)] and tab.address() == small_link
}

test "there's nothing to enlarge on an empty table, in a wide figure or in a single point" {
  tab = open_tab(small_link)
  expect not tab.is_disabled(fill)
  way = each("Clear", "/#3.ACgAZAH0ASwDwABk", "/#2.ASwBLAEsASw")
  if way == "Clear" { tab.click(way) } else { tab.visit(way) }
  expect tab.is_disabled(fill)
}

test "a sample's scribble is enlarged with its corners, and Undo brings both back" {
  tab = open_tab("/")
  play_after(tab, "Hello")
  small = (lines_in(tab, ".scribble"), chalk(tab), tab.address())

  play_after(tab, fill)
  scribble = lines_in(tab, ".scribble")[0]
  expect scribble.size == small.0[0].size and scribble.size > 3 * chalk(tab).size
  across = scribble.map(point => point.x)
  expect across.min() == 50.0 and across.max() == 950.0
  expect chalk(tab).first() == scribble.first() and chalk(tab).last() == scribble.last()

  play_after(tab, "Undo")
  expect (lines_in(tab, ".scribble"), chalk(tab), tab.address()) == small
}

test "an arch that was too low for a corner goes through its peak once it fills the table" {
  (flat_link, arch_link) = ("/#2.AZABLAH0ASw", "/#3.ADIBLgH0AO8DtgEu")
  (low_arch, arch) = ([(400, 300), (450, 293), (500, 300)], [(50, 302), (500, 239), (950, 302)])
  tab = tab_with([low_arch])
  expect chalk(tab) == points([(400, 300), (500, 300)]) and tab.address() == flat_link

  play_after(tab, fill)
  expect chalk(tab) == points(arch) and tab.address() == arch_link
  expect tab.count(css(".cushion")) == 1 and tab.count(css(".marks > *")) == 0

  play_after(tab, "Undo")
  expect chalk(tab) == points([(400, 300), (500, 300)]) and tab.address() == flat_link
  expect lines_in(tab, ".scribble") == [points(low_arch)]
  play_after(tab, "Redo")
  expect chalk(tab) == points(arch) and tab.address() == arch_link

  // A link has only the corners.
  friend = open_tab(flat_link, browser: "friend")
  play_after(friend, fill)
  expect chalk(friend) == points([(50, 270), (950, 270)])
}

test "a link's line gains no corner, though a stroke that's added to it does" {
  tab = open_tab("/#2.AZABVAH0AVQ")
  tab.click("Keep drawing")
  trace_out(tab, [(400, 300), (450, 293), (500, 300)])
  expect chalk_lines(tab) == [points([(400, 340), (500, 340)]), points([(400, 300), (500, 300)])]

  play_after(tab, fill)
  expect chalk_lines(tab)
    == [points([(50, 482), (950, 482)]), points([(50, 122), (500, 59), (950, 122)])]
  expect tab.address() == "/#5.ADIB4gO2AeKAMgB6AfQAOwO2AHo"
}

test "a figure whose scribble fills the table can be enlarged a little more from its link" {
  tab = tab_with([[(200, 200), (198, 300), (200, 400), (650, 400)]])
  play_after(tab, fill)
  expect chalk(tab) == points([(54, 71), (54, 469), (950, 469)])
  expect tab.address() == "/#3.ADYARwA2AdUDtgHV" and tab.is_disabled(fill)

  reopened = open_tab(tab.address())
  expect not reopened.is_disabled(fill)
  play_after(reopened, fill)
  expect chalk(reopened) == points([(50, 70), (50, 470), (950, 470)])
}

test "a peak that ends up exactly 8 units from its run gets no corner" {
  tab = tab_with([[(200, 300), (425, 296), (650, 300)]])
  play_after(tab, fill)
  expect lines_in(tab, ".scribble") == [points([(50, 274), (500, 266), (950, 274)])]
  expect chalk(tab) == points([(50, 274), (950, 274)])
}

fn figure_in(address: Str) -> Strokes {
  link.decode(address["/#".size..]) else panic("{address} holds no figure")
}

test "a small circle keeps its corners when it fills the table, and gets more between them" {
  circle = List.filled_by(37, i => {
    (x, y) = (30.0 * (tau * F64(i) / 36.0).cos(), 30.0 * (tau * F64(i) / 36.0).sin())
    (500 + x.round().to_int_clamped(), 270 + y.round().to_int_clamped())
  })

  tab = tab_with([circle])
  (small_scribble, small) = (lines_in(tab, ".scribble")[0], figure_in(tab.address()).points)
  play_after(tab, fill)
  (scribble, large) = (lines_in(tab, ".scribble")[0], figure_in(tab.address()).points)
  enlarged = small.map(corner => scribble[small_scribble.find(corner) else panic("it's not drawn")])
  expect small.size == 8 and large.size > 8
  expect large.filter(corner => enlarged.has(corner)) == enlarged
  for point in scribble {
    expect runs_through(large).any(run => run.distance_to(point) <= 8.0)
  }
}

// The ways to a large figure: by filling the table, by the link that that gives, or by hand.
type Way = filled | opened | drawn

fn reach(way: Way, small_address: Str, large_address: Str) -> BrowserTab {
  tab = open_tab(if way is :opened { large_address } else { small_address })
  if way is :filled { tab.click(fill) }
  if way is :drawn {
    tab.click("Clear")
    for line in figure_in(large_address).lines() {
      stroke(tab, line.map(at => (at.x.to_int_clamped(), at.y.to_int_clamped())))
    }
  }

  skip_to_end(tab)
  expect tab.address() == large_address and call(tab)[0] == "Shot complete"
  tab
}

test "three lines are still three lines when two corners have to move for them" {
  large = "/#6.ATcAgAFOAT2AMgGcAlMAr4DvAVUDtgFt"
  tab = reach(each(Way.all), "/#6.ASIAeAEsAMiAtADwAZoAjIEEANICMADc", large)
  expect chalk_lines(tab).map(line => line.size) == [2, 2, 2] and spots(tab) == []
  expect tab.count(css(".play .dropped")) == 0

  (ends, drawn) = (chalk_lines(tab).flat_map(line => line), figure_in(large).points)
  moved = drawn.filter(corner => not ends.has(corner))
  expect leads(tab).map(lead => lead[0]) == moved and not moved.is_empty()
}

test "a dot is still there when it and another corner have to move for it" {
  tab = reach(each(Way.all), "/#5.ATYAggIwAIKB4ACMgWgAlgEsAJY", "/#5.AFUA6wO2AOuCoQEOgQIBMQAyATE")
  expect chalk_lines(tab).size == 2 and tab.count(css(".play .dropped")) == 0
  expect spots(tab) is [spot] and spot.distance_to(Vector(673, 270)) <= 36.0
}

const crowded = "/#11.AhIAjIF8AHgBrgB4gMgA3AIIALQCMAB4gSIAbgIcAIKBNgB4AdYAZAGGAL4"

test "a fill that would lose a line is refused, and changes nothing" {
  tab = open_tab(crowded)
  tab.click("Star")
  play_after(tab, "Undo")
  tab.type("Bumped cushion", "Cushion 1")
  before = (call(tab), chalk_lines(tab), spots(tab))

  tab.click(fill)
  expect tab.is_visible(refusal) and tab.address() == crowded
  expect (call(tab), chalk_lines(tab), spots(tab)) == before
  expect tab.count(css(".cushion.bumped")) == 1
  expect tab.is_disabled("Undo") and not tab.is_disabled("Redo")
}

test "a fill that's refused leaves both switches on" {
  tab = open_tab(crowded)
  tab.click("Keep drawing")
  tab.click("Chalk only")
  tab.click(fill)
  expect tab.is_visible(refusal) and tab.is_checked("Keep drawing") and tab.is_checked("Chalk only")
}

// Reduced motion would move the next two tests to Chromium, where a page has 30 seconds to load,
// whatever the test's limit. On a busy machine, a test build takes longer than that to plan this.
fn largest_knot() -> List<Vector> { tangle(1, 2000, 150).map(point => point / 2.0) }

test "a figure of 2,000 corners fills the table, with all its strokes" {
  set_time_limit(240s)
  small = strokes_of(largest_knot().chunks(500).map(corners => corners.list()))
  tab = open_tab("/#{link.encode(small)}")
  play_after(tab, fill)
  expect tab.address().starts_with("/#2000.") and tab.count(css(".scribble")) == small.count()
  expect tab.count(css(".cushion")) == 100 and tab.is_disabled(fill)
  expect chalk_lines(tab).size == 4 and not tab.is_visible(refusal)
}

test "2,000 corners in hundreds of strokes are left small, since other strokes would be chalked" {
  set_time_limit(240s)
  address = "/#{link.encode(broken_up(largest_knot(), 1))}"
  tab = open_tab(address)
  tab.click(fill)
  expect tab.is_visible(refusal) and tab.address() == address and tab.is_disabled("Undo")
}

test "the keyboard reaches Fill the table from Clear, and goes on from it" {
  tab = open_tab(small_link)
  tab.focus("Clear")
  tab.press("tab")
  tab.press(each("enter", "space"))
  expect tab.address() == large_link
  tab.press("tab")
  expect tab.is_focused("Copy link")
}
