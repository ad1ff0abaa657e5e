// A picture of one's own, from its file to its debrief.
import test_tabs { BrowserTab, becomes_true, css, open_tab, wait }
import ./plan { Fate }
import ./rehearsal { Place }
import ./support/at_the_bench {
  choose_file, color_in, drag_through, let_maestra_cut, open_own_bench, print_stack, target_bands,
  three_ink_bands, transfer,
}
import ./support/at_the_plan { on_small_sheet, shown_fate }
import ./support/own_pictures { bands_png, black_png }

with test_tabs

fn open_bands_in_three_inks() -> BrowserTab {
  open_own_bench("bands.png", bands_png, more_inks: ["turquoise"])
}

fn expect_the_plan_of_bands(tab: BrowserTab) {
  tab.click("Plan")
  expect tab.texts(css(".page .steps")) == [
    "bands Round 1 of 3 Cut 40.0 cm² Then roll marigold",
    "bands Round 2 of 3 Cut 80.0 cm² Then roll turquoise",
    "bands Round 3 of 3 Cut 120.0 cm² Then roll indigo",
  ]

  // Each band's first and last column, on the block.
  edges = [(1, 239), (240, 419), (420, 539), (540, 599)]
  pages: List<List<Fate>> = [
    [:standing, :standing, :standing, :cut],
    [:standing, :standing, :cut, :gone],
    [:standing, :cut, :gone, :gone],
  ]
  for index, fates in pages {
    expect edges.map(((x, _)) => shown_fate(tab, index + 1, Place { x, y: 300 })) == fates
    expect edges.map(((_, x)) => shown_fate(tab, index + 1, Place { x, y: 300 })) == fates
  }

  expect [30, 120, 270, 480].map(x => on_small_sheet(tab, 2, Place { x, y: 300 }))
    == [0, 1, 2, 2].map(tone => three_ink_bands[tone])
  tab.click("Back to the bench")
}

fn follow_the_plan(tab: BrowserTab) {
  for _ in 0..3 {
    let_maestra_cut(tab)
    print_stack(tab)
  }
}

test "following the plan for my picture scores 100% on every sheet" {
  set_time_limit(180s)
  tab = open_bands_in_three_inks()
  expect target_bands(tab) == three_ink_bands
  expect_the_plan_of_bands(tab)
  follow_the_plan(tab)
  expect tab.texts(css(".score")) == List.filled(3, "100.0% right")
  tab.click("Save this print")
  expect becomes_true(10s, () => tab.downloads().map(it => it.name) == ["bands-1.png"])
}

test "a slip on my picture is hinted at, kept and blamed, and doesn't change the plan" {
  set_time_limit(180s)
  first = open_bands_in_three_inks()
  first.click("Stop at the lines")
  slip = Place { x: 100, y: 300 }
  drag_through(first, [slip])
  hint = first.texts(css(".hint"))[0]
  expect hint.starts_with("Stroke 1 lost 1.2 cm² on every sheet. That area still needed marigold")

  cut_color = color_in(first, "#block", slip)
  first.reload()
  second = open_tab("/")
  for tab in [first, second] {
    expect target_bands(tab) == three_ink_bands and tab.texts(css(".hint")) == [hint]
    expect tab.texts(css(".red-key")) == ["Red: cut while a sheet still needed ink there."]
    expect tab.texts(css("ol .name")) == ["marigold", "turquoise", "indigo"]
    expect color_in(tab, "#block", slip) == cut_color
  }

  expect_the_plan_of_bands(second)
  first.close()
  follow_the_plan(second)
  expect second.texts(css(".score")) == List.filled(3, "99.7% right")
  for sheet in 1..=3 {
    second.click(css("[role=tab]", showing: "Sheet {sheet}"))
    expect second.texts(css("tbody tr")) == ["Stroke 1 Cut away before the marigold 1.2 cm²"]
  }
}

test "a round may have nothing to cut" {
  set_time_limit(180s)
  tab = open_tab("/")
  choose_file(tab, "black.png", black_png)
  tab.click("Start this block")
  expect not tab.has_text(css(".transfer"), "word")
  transfer(tab)
  tab.click("Plan")
  expect tab.texts(css(".to-cut")) == ["Cut 200.0 cm²", "Nothing to cut"]
  tab.click("Back to the bench")
  let_maestra_cut(tab)
  print_stack(tab)
  expect tab.texts(css(".instruction"))
    == ["There's nothing to cut in this round. All that's standing will print indigo."]
  print_stack(tab)
  expect tab.texts(css(".score")) == List.filled(3, "100.0% right")
}

test "lino that's left over is still to be cut in a round that has none of its own" {
  set_time_limit(120s)
  tab = open_own_bench("black.png", black_png)
  print_stack(tab)
  expect tab.has_text(css(".instruction"), "Cut away all that stays this color")
}

test "on a phone, no screen scrolls sideways, however long my file's name is" {
  set_time_limit(180s)
  tab = open_tab("/")
  tab.resize(390, 800)
  title = "IMG_{"20270108".repeat(20)}"
  choose_file(tab, "{title}.png", "Not a picture".bytes)
  expect not tab.overflows_horizontally(css("html"))
  choose_file(tab, "{title}.jpg", own_pictures.sideways_jpg)
  labels: List<Text> = [
    "Start this block", "Flip the tracing", "Rub it down", "Plan", "Pictures", "Print Maguey",
    "Cancel", "Back to your {title}",
  ]
  for label in labels {
    expect (label, tab.overflows_horizontally(css("html"))) == (label, false)
    if label == "Cancel" { expect not tab.overflows_horizontally(css("dialog")) }
    tab.click(label)
    wait(1s)
  }

  for _ in 0..2 { print_stack(tab) }
  expect tab.is_visible("Your edition") and not tab.overflows_horizontally(css("html"))
}
