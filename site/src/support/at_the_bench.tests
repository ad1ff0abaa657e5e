// Steps and questions that the page's tests share.
import test_tabs { BrowserTab, becomes_true, css, open_tab, wait }
import ../rehearsal { Place }

pub fn open_bench(picture: Str = "Maguey") -> BrowserTab {
  tab = open_tab("/")
  tab.click("Print {picture}")
  transfer(tab)
  tab
}

// The file starts from marigold and indigo, and these inks are added to them.
pub fn open_own_bench(name: Str, bytes: [u8], more_inks: [Str] = []) -> BrowserTab {
  tab = open_tab("/")
  choose_file(tab, name, bytes)
  for ink in more_inks { tab.click(ink) }
  tab.click("Start this block")
  transfer(tab)
  tab
}

pub fn transfer(tab: BrowserTab) {
  tab.click("Flip the tracing")
  tab.click("Rub it down")
  wait(1s)
}

pub fn choose_file(tab: BrowserTab, name: Str, bytes: [u8]) {
  tab.add_file(name, if name.ends_with(".jpg") { "image/jpeg" } else { "image/png" }, bytes)
  tab.type(css("input[type=file]"), name)
  expect becomes_true(
    10s,
    () => tab.is_visible("Start this block") or tab.has_text(css("main"), name),
  )
}

pub fn in_target(tab: BrowserTab, x: Int, y: Int) -> (Int, Int, Int) {
  color_in(tab, "canvas[aria-label='The target']", Place { x, y })
}

// The target's color in each of the four bands of `own_pictures`, from the left.
pub fn target_bands(tab: BrowserTab) -> List<(Int, Int, Int)> {
  [30, 120, 270, 480].map(x => in_target(tab, x, 300))
}

// Where a place is in a canvas, as it's drawn on the screen.
pub fn on_screen(tab: BrowserTab, canvas: Str, place: Place) -> (F64, F64) {
  point = place.point() * (tab.bounding_box(css(canvas)).width / 600.0)
  (point.x, point.y)
}

pub fn point_at(tab: BrowserTab, place: Place) {
  (x, y) = on_screen(tab, "#block", place)
  tab.point_at(css("#block"), x, y)
}

pub fn drag_through(tab: BrowserTab, places: [Place]) {
  point_at(tab, places[0])
  tab.pointer_down()
  for place in places[1..] { point_at(tab, place) }
  tab.pointer_up()
}

pub fn land(tab: BrowserTab, place: Place, finger: Int = 1) {
  (x, y) = on_screen(tab, "#block", place)
  tab.finger_down(css("#block"), x, y, finger: finger)
}

pub fn slide(tab: BrowserTab, place: Place, finger: Int = 1) {
  (x, y) = on_screen(tab, "#block", place)
  tab.finger_move(css("#block"), x, y, finger: finger)
}

pub fn color_in(tab: BrowserTab, canvas: Str, place: Place) -> (Int, Int, Int) {
  (x, y) = on_screen(tab, canvas, place)
  color = tab.color_at(css(canvas), x, y)
  (color.r, color.g, color.b)
}

pub const bare_lino = (128, 124, 116)

// A groove is pale brown, where lino is gray and chalk is blue.
pub fn looks_carved(tab: BrowserTab, place: Place, canvas: Str = "#block") -> Bool {
  (red, green, blue) = color_in(tab, canvas, place)
  red > 140 and blue > 100 and red - blue > 20 and red - green < 30
}

// These are worked out by hand from the paper's color and the inks' table.
pub const paper = (250, 243, 226)
pub const marigold = (250, 165, 54)
pub const indigo_over_marigold = (34, 37, 68)
pub const three_ink_bands = [paper, marigold, (50, 153, 139), (10, 36, 78)]

// The color that a place on the block has printed on a sheet.
pub fn printed(tab: BrowserTab, label: Str, place: Place) -> (Int, Int, Int) {
  color_in(tab, "canvas[aria-label='{label}']", Place { x: 599 - place.x, y: place.y })
}

// Whether the bench is at "Carve" or "Print".
pub fn open_work(tab: BrowserTab) -> Text { tab.texts(css("[role=tab][aria-selected=true]"))[0] }

pub fn hang_up(tab: BrowserTab) {
  tab.click("Hang it up")
  wait(1s)
}

// This leaves the print out.
pub fn roll_and_pull(tab: BrowserTab, sheet: Int) {
  tab.click("Roll the whole block")
  tab.click("Pull sheet {sheet}")
}

pub const dab = Place { x: 120, y: 300 }

// This leaves the print out, with a miss everywhere but under one press of the roller.
pub fn dab_and_pull(tab: BrowserTab, sheet: Int, place: Place = dab) {
  tab.click("Print")
  drag_through(tab, [place])
  tab.click("Pull sheet {sheet}")
  wait(2s)
}

// These three hang up what they print.
pub fn print_sheet(tab: BrowserTab, sheet: Int) {
  roll_and_pull(tab, sheet)
  hang_up(tab)
}

pub fn print_the_rest(tab: BrowserTab) {
  tab.click("Roll and pull the rest")
  hang_up(tab)
}

pub fn print_stack(tab: BrowserTab) {
  tab.click("Ready to print")
  tab.click("Roll and pull the whole stack")
  hang_up(tab)
}

pub fn let_maestra_cut(tab: BrowserTab) {
  tab.click("Let the maestra cut the rest")
  expect becomes_true(20s, () => tab.is_visible("Nothing left to cut"))
}
