import ./demonstration { finish_round }
import ./edition { SheetIndex }
import ./ink { Ink }
import ./picture { Picture }
import ./rehearsal { Act, Rehearsal }
import ./support/maguey_places
import ./words

// A pull is rolled all over, and goes to the first sheet that hasn't had its ink.
type Turn = maestra | pull(Ink) | stack(Ink)

fn played(picture: Picture, turns: [Turn]) -> Rehearsal {
  var rehearsal = Rehearsal(picture, journal: [:transfer])
  for turn in turns {
    acts = match turn {
      :maestra => finish_round(rehearsal)
      :pull(ink) => [Act.load(ink)] + maguey_places.one_sheet
      :stack(ink) => [Act.load(ink)] + maguey_places.whole_stack
    }

    for act in acts { rehearsal.perform(act) }
  }

  rehearsal
}

// A sheet's score, its patches and its advice.
fn report(rehearsal: Rehearsal, sheet: SheetIndex) -> List<Text> {
  patches = faults.patches(rehearsal.edition, rehearsal.design, sheet)
  rows = patches.map(it => {
    "{culprit(it.fault)}: {what_happened(it.fault)}, {words.area(it.spots.size)}"
  })

  [percent(faults.match_per_mille(patches))] + rows + [lesson(patches)]
}

const keep_in_step = "Print each ink on every sheet, and cut again, before rolling the next."
const perfect: List<Text> = ["100.0%", lesson([])]

const indigo_ahead: List<Turn> = [
  :pull(:marigold), :pull(:indigo), :pull(:marigold), :pull(:marigold),
  :maestra, :pull(:indigo), :pull(:indigo),
]

test "an ink that got ahead of the stack is blamed, and not the lino that other sheets needed" {
  set_time_limit(120s)
  rehearsal = played(:maguey, [Turn.maestra] + indigo_ahead)
  expect report(rehearsal, 0) == [
    "55.7%",
    "Inking 2: The indigo went on before the whole stack had marigold, 177.2 cm²",
    keep_in_step,
  ]
  expect report(rehearsal, 1) == perfect and report(rehearsal, 2) == perfect
}

test "lino that no sheet needed is still blamed, beside an ink that got ahead" {
  set_time_limit(120s)
  rehearsal = played(:maguey, indigo_ahead)
  expect report(rehearsal, 0) == [
    "42.2%",
    "Inking 2: The indigo went on before the whole stack had marigold, 177.2 cm²",
    "Inking 1: Left standing, so it took marigold, 53.8 cm²",
    keep_in_step,
  ]
  for sheet in 1..=2 {
    expect report(rehearsal, sheet) == [
      "86.5%",
      "Inking {sheet + 2}: Left standing, so it took marigold, 53.8 cm²",
      "Treat the first sheet as a proof, and clear what shouldn't have printed before you pull the next.",
    ]
  }
}

test "each ink that got ahead names the first that the stack was waiting for" {
  set_time_limit(120s)
  rehearsal = played(:calavera, [
    :maestra, :stack(:yellow), :maestra,
    :pull(:marigold), :pull(:pink), :pull(:black),
    :pull(:marigold), :pull(:marigold), :maestra,
    :pull(:pink), :pull(:pink), :maestra,
    :pull(:black), :pull(:black),
  ])
  expect report(rehearsal, 0) == [
    "71.0%",
    "Inking 6: The black went on before the whole stack had marigold, 76.9 cm²",
    "Inking 5: The pink went on before the whole stack had marigold, 39.0 cm²",
    keep_in_step,
  ]
  expect report(rehearsal, 1) == perfect and report(rehearsal, 2) == perfect
}
