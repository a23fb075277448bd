// What the page's tests do at the table, and what they read from it. Places are on the cloth.
import test_tabs { BrowserTab, css, open_blank_tab, open_tab }
import ./rules/figures { points, strokes_of }
import ./rules/link
import ./rules/strokes { Strokes }
import ./rules/vector { Vector }

pub const table_top = css("svg.play")

// The link to `peak`, and its older kind, which has no count.
pub const peak_link = "/#3.AMgBkAH0AGQDIAGQ"
pub const older_peak_link = "/#AMgBkAH0AGQDIAGQ"

// The ball goes 400 east, and 300 straight back off an upright cushion at x = 510.5.
pub const there_and_back = [(100, 200), (500, 200), (200, 200)]

// Three strokes, each drawn downward.
pub const posts: List<List<(Int, Int)>> = [
  [(250, 150), (250, 400)],
  [(450, 150), (450, 400)],
  [(650, 150), (650, 400)],
]

// An upright, its dot, and a second upright.
pub const dotted: List<List<(Int, Int)>> = [
  [(400, 250), (400, 400)],
  [(400, 180)],
  [(650, 250), (650, 400)],
]

pub fn figure_of(strokes: [List<(Int, Int)>]) -> Strokes {
  strokes_of(strokes.map(places => points(places)))
}

// Opens a figure by its link, with its shot already played and nothing still fading in.
pub fn open_finished(figure: Strokes) -> BrowserTab {
  tab = open_blank_tab()
  tab.set_reduced_motion(true)
  tab.visit("/#{link.encode(figure)}")
  tab
}

// Draws on a cleared table. Each shot is skipped to its end, so only Keep drawing can make the next
// stroke join the figure.
pub fn tab_with(strokes: [List<(Int, Int)>], keeps_drawing: Bool = false) -> BrowserTab {
  tab = open_tab("/")
  if keeps_drawing { tab.click("Keep drawing") }
  tab.click("Clear")
  for places in strokes { trace_out(tab, places) }
  tab
}

pub fn point_at(tab: BrowserTab, place: (Int, Int)) {
  tab.point_at(table_top, F64(place.0), F64(place.1))
}

// Presses at the first place and moves through the rest, without letting go.
pub fn begin_stroke(tab: BrowserTab, places: [(Int, Int)]) {
  point_at(tab, places[0])
  tab.pointer_down()
  for place in places[1..] { point_at(tab, place) }
}

pub fn stroke(tab: BrowserTab, places: [(Int, Int)]) {
  begin_stroke(tab, places)
  tab.pointer_up()
}

// Draws a figure, and skips to the end of its shot.
pub fn trace_out(tab: BrowserTab, places: [(Int, Int)]) {
  stroke(tab, places)
  skip_to_end(tab)
}

// This is for a table that has only one cushion.
pub fn drag_cushion(tab: BrowserTab, right: Int, down: Int) {
  middle = cushion_middle(tab)
  (x, y) = (middle.x.to_int_clamped(), middle.y.to_int_clamped())
  stroke(tab, [(x, y), (x + right, y + down)])
}

pub fn skip_to_end(tab: BrowserTab) { tab.type("Progress of the shot", "1000") }

pub fn call(tab: BrowserTab) -> List<Text> { tab.texts(css(".call > *")) }

pub fn numbers_in(tab: BrowserTab, selector: Str, attribute: Str) -> List<F64> {
  text = tab.attribute(css(selector), attribute) else panic("{selector} has no {attribute}")
  spaced = text.replace(",", " ").replace("(", " ").replace(")", " ")
  spaced.words().list().filter_map(word => word.to_float())
}

pub fn points_in(tab: BrowserTab, selector: Str, attribute: Str) -> List<Vector> {
  numbers = numbers_in(tab, selector, attribute)
  List.filled_by(numbers.size / 2, i => Vector(numbers[2 * i], numbers[2 * i + 1]))
}

// The middle of everything that matches, where the browser has really laid it out.
pub fn centers_of(tab: BrowserTab, selector: Str) -> List<Vector> {
  frame = tab.bounding_box(table_top)
  tab.bounding_boxes(css(selector)).map(box => {
    pixels = Vector(box.x + box.width / 2.0 - frame.x, box.y + box.height / 2.0 - frame.y)

    // The picture is the cloth, with a rail of 42 all around it.
    pixels * (1084.0 / frame.width) - Vector(42, 42)
  })
}

// The points of each of several siblings, or of one `part` of each.
pub fn lines_in(tab: BrowserTab, selector: Str, part: Str = "") -> List<List<Vector>> {
  List.filled_by(tab.count(css(selector)), i => {
    points_in(tab, "{selector}:nth-child({i + 1}) {part}", "points")
  })
}

pub fn chalk_lines(tab: BrowserTab) -> List<List<Vector>> { lines_in(tab, ".chalk", part: ".core") }
pub fn tracks(tab: BrowserTab) -> List<List<Vector>> { lines_in(tab, ".play .track") }

pub fn spots(tab: BrowserTab) -> List<Vector> {
  List.filled_by(tab.count(css(".spot")), i => {
    points_in(tab, ".spot:nth-child({i + 1})", "transform")[0]
  })
}

// Each cushion's two ends.
pub fn cushion_ends(tab: BrowserTab) -> List<List<Vector>> {
  List.filled_by(tab.count(css(".cushion")), i => {
    points_in(tab, ".cushion:nth-child({i + 1}) .body", "d")
  })
}

pub fn only_cushion(tab: BrowserTab) -> List<Vector> {
  [ends] = cushion_ends(tab) else panic("there isn't just one cushion")
  ends
}

pub fn cushion_middle(tab: BrowserTab) -> Vector {
  ends = only_cushion(tab)
  (ends[0] + ends[1]) / 2.0
}

// Each ring's lead, from where its corner was drawn to where it went.
pub fn leads(tab: BrowserTab) -> List<List<Vector>> {
  List.filled_by(tab.count(css(".play .moved")), i => {
    points_in(tab, ".marks .moved:nth-of-type({i + 1}) path", "d")
  })
}

// What each cushion's badge says that it does.
pub fn jobs(tab: BrowserTab) -> List<Text> {
  kinds: List<Text> = ["wipes", "chalks", "dabs"]
  List.filled_by(tab.count(css(".cushion")), i => {
    kinds.first_where(job => tab.count(css(".cushion:nth-child({i + 1}) .{job}")) > 0) else "plain"
  })
}

// This is for a table that has only one line of chalk.
pub fn chalk(tab: BrowserTab) -> List<Vector> { points_in(tab, ".chalk .core", "points") }

// Whether some points are at these places, in order and to the nearest unit.
pub fn matches(found: [Vector], places: [(Int, Int)]) -> Bool {
  found.size == places.size and every i in 0..found.size {
    found[i].distance_to(Vector(F64(places[i].0), F64(places[i].1))) < 1.0
  }
}

pub fn all_match(lines: [List<Vector>], strokes: [List<(Int, Int)>]) -> Bool {
  lines.size == strokes.size and every i, line in lines { matches(line, strokes[i]) }
}
