import test_tabs { BrowserTab, becomes_true, css }
import ../demonstration { finish_round }
import ../ink { Ink }
import ../old_saves
import ../picture { Picture }
import ../rehearsal { Act, Rehearsal }
import ../support/at_the_bench {
  bare_lino, color_in, drag_through, indigo_over_marigold, let_maestra_cut, looks_carved, marigold,
  open_bench, paper, print_sheet, print_stack, print_the_rest, printed,
}
import ../support/maguey_places { ground, moved, sky, sun, one_sheet, whole_stack }
import ../support/saves { open_save, save_of }
import ../words

with test_tabs

const old_block = "canvas[aria-label='The block']"

fn rows(tab: BrowserTab) -> List<Text> { tab.texts(css("tbody tr")) }

test "a clean sheet is perfect, and the next ones' patch is tied to the stroke between them" {
  set_time_limit(180s)
  tab = open_bench()
  let_maestra_cut(tab)
  print_stack(tab)
  let_maestra_cut(tab)
  tab.click("Ready to print")
  print_sheet(tab, 1)
  tab.click("Carve")
  drag_through(tab, [ground])
  stroke = tab.texts(css(".hint"))[0].cut_text(" lost").0
  tab.click("Print")
  print_the_rest(tab)

  expect tab.texts(css(".score")) == ["100.0% right", "99.7% right", "99.7% right"]
  expect tab.has_text(css(".lesson"), "Bien hecho") and rows(tab) == []
  expect [sun, sky, ground].map(it => printed(tab, "Your print", it))
    == [paper, marigold, indigo_over_marigold]

  tab.click(css("[role=tab]", showing: "Sheet 2"))
  expect rows(tab) == ["{stroke} Cut away before the indigo 1.2 cm²"]
  expect printed(tab, "Your print", ground) == marigold

  tab.click("Save this print")
  expect becomes_true(10s, () => tab.downloads().size == 1)
  file = tab.downloads()[0]
  expect file.name == "maguey-2.png"
    and file.body[1..4] == "PNG".bytes
    and file.body.be32(16) == 696
}

test "choosing a patch shows it on the sheet, and shows the block as it was then" {
  set_time_limit(180s)
  tab = open_bench()
  drag_through(tab, [sky])
  print_stack(tab)
  drag_through(tab, [sun])
  print_stack(tab)

  tones = Picture.maguey.design().tones
  expect tab.has_text(css(".totals"), "2 strokes and 6 inkings")
  expect rows(tab) == [
    "Inking 4 Left standing, so it took indigo {words.area(tones.count(it => it == 1) - 1009)}",
    "Inking 1 Left standing, so it took marigold {words.area(tones.count(it => it == 0))}",
    "Stroke 1 Cut away before the marigold 1.2 cm²",
  ]

  expect tab.texts(css(".red-key")) == []
  tab.click("Stroke 1")
  expect tab.texts(css(".red-key")) == ["Red: where this patch was on the block."]
  expect printed(tab, "Your print", sky) == paper
    and printed(tab, "Your print", ground) != indigo_over_marigold
  (red, green, _) = color_in(tab, old_block, sky)
  expect red - green > 50 and color_in(tab, old_block, sun) == bare_lino
  expect tab.attribute(css(".stroke circle"), "cx") == "520.5"

  tab.click("Inking 4")
  expect looks_carved(tab, sun, canvas: old_block) and tab.count(css(".stroke")) == 0
  tab.click("Inking 4")
  expect printed(tab, "Your print", ground) == indigo_over_marigold
}

test "an edition with no cuts has a patch of standing lino for each ink" {
  set_time_limit(180s)
  tab = open_bench(picture: "Colibrí")
  for _ in 0..3 { print_stack(tab) }
  expect tab.texts(css(".totals"))[0].starts_with("0 strokes and 9 inkings")
  expect tab.texts(css(".score")) == List.filled(3, "50.3% right")
  expect rows(tab) == [
    "Inking 4 Left standing, so it took turquoise 113.5 cm²",
    "Inking 7 Left standing, so it took indigo 43.4 cm²",
    "Inking 1 Left standing, so it took yellow 41.8 cm²",
  ]
  tab.click("Save this print")
  expect becomes_true(10s, () => tab.downloads().map(it => it.name) == ["hummingbird-1.png"])
}

test "a debrief gives way to a new block, and doesn't look for faults on its bare sheets" {
  set_time_limit(120s)
  first = open_save(old_saves.maguey)
  second = test_tabs.open_tab("/")
  expect first.is_visible("Your edition")
  second.click("Start a new block")
  second.click("Print Calavera")
  second.click("Throw it away")
  expect second.is_visible("Transfer the picture") and first.is_visible("Transfer the picture")
}

test "a sheet whose indigo got ahead of the stack is told so, and how to keep in step" {
  set_time_limit(180s)
  tab = open_bench()
  let_maestra_cut(tab)
  tab.click("Ready to print")
  for ink in ["marigold", "indigo"] {
    tab.click("{ink} ink")
    print_sheet(tab, 1)
  }

  tab.click("marigold ink")
  print_the_rest(tab)
  let_maestra_cut(tab)
  tab.click("Ready to print")
  print_the_rest(tab)

  expect tab.texts(css(".score")) == ["55.7% right", "100.0% right", "100.0% right"]
  expect rows(tab) == ["Inking 2 The indigo went on before the whole stack had marigold 177.2 cm²"]
  expect tab.texts(css(".lesson"))
    == ["Print each ink on every sheet, and cut again, before rolling the next."]
}

test "what happened has the table's spare width, so the longest cause takes three lines at most" {
  set_time_limit(120s)
  var rehearsal = Rehearsal(:calavera, journal: [:transfer])
  for act in finish_round(rehearsal) + whole_stack { rehearsal.perform(act) }
  inks: List<Ink> = [:marigold, :black, :marigold, :marigold, :pink, :pink, :pink, :black, :black]
  journal = rehearsal.journal + inks.flat_map(ink => [Act.load(ink)] + one_sheet)
  tab = open_save(save_of(journal, picture: :calavera))
  tab.resize(1280, 800)
  cause =
    tab.bounding_box(css(".what", text: "The black went on before the whole stack had marigold"))

  // A line is 18 pixels high.
  expect cause.height <= 3.0 * 18.0 and cause.width > 160.0
  expect not tab.overflows_horizontally(css(".patches"))
}
