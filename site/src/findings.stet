// Puts a sheet's faults into words.
import ./faults { Cause, Fault, Patch }
import ./grid { Spot }

pub fn culprit(fault: Fault) -> Text {
  if fault.cause is :cut_early(stroke) { "Stroke {stroke}" } else { "Inking {fault.inking}" }
}

pub fn what_happened(fault: Fault) -> Text {
  ink = fault.ink.label
  match fault.cause {
    :cut_early(_) => "Cut away before the {ink}"
    :left_standing => "Left standing, so it took {ink}"
    :missed_by_roller => "The roller missed it with the {ink}"
    :out_of_order => "The {ink} went on too soon"
    :ahead_of_stack(awaited) => "The {ink} went on before the whole stack had {awaited.label}"
  }
}

table advice(cause: Cause) -> Str {
  :cut_early(_)      => "Before each cut, ask whether every sheet has all the ink that this area needs."
  :left_standing     => "Treat the first sheet as a proof, and clear what shouldn't have printed before you pull the next."
  :missed_by_roller  => "Look for bare gray lino before you lay the paper down."
  :out_of_order      => "Print from light to dark, since no ink quite hides the one beneath it."
  :ahead_of_stack(_) => "Print each ink on every sheet, and cut again, before rolling the next."
}

// The advice for the kind of fault that spoiled the most.
pub fn lesson(patches: [Patch]) -> Text {
  var spoiled = Map<Text, Int>()
  for patch in patches {
    spoiled.get_or_insert(advice(patch.fault.cause), 0) += patch.spots.size
  }

  spoiled.keys().max_by(it => spoiled.get(it) else 0)
    else "Every spot has the right inks in the right order. ¡Bien hecho! Could you do it with no chalk?"
}

pub fn percent(per_mille: Int) -> Text { "{per_mille / 10}.{per_mille % 10}%" }

test "two small early cuts outweigh one larger miss" {
  causes: List<(Cause, List<Spot>)> = [
    (:missed_by_roller, [1, 2, 3]),
    (:cut_early(1), [4, 5]),
    (:cut_early(2), [6, 7]),
  ]
  patches =
    causes.map(((cause, spots)) => Patch { fault: Fault { cause, ink: :pink, inking: 1 }, spots })
  expect lesson(patches).starts_with("Before each cut")
  expect lesson(patches[..2]).starts_with("Look for bare gray lino")
}
