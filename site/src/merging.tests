import ./edition { sheet_count }
import ./grid { spot_count }
import ./support/maguey_places { first_round, moved, one_sheet, rehearsed, sky, strip, sun }
import ./support/newcomer { Step, Subject }

fn merged(mine: Rehearsal, theirs: Rehearsal, shared_count: Int) -> Rehearsal {
  var both = copy theirs
  for act in carried_over(mine, theirs, shared_count) { both.perform(act) }
  both
}

fn after(take rehearsal: Rehearsal, steps: [Step]) -> Rehearsal {
  for step in steps { rehearsal = newcomer.after(rehearsal, step) }
  rehearsal
}

fn expect_nothing_new(both: Rehearsal, tabs: [Rehearsal]) {
  for sheet in 0..sheet_count {
    for it in both.edition.sheets[sheet].impressions {
      expect tabs.any(tab => tab.edition.sheets[sheet].has_printed(it.ink))
    }
  }

  for spot in 0..spot_count {
    if both.edition.block.is_carved(spot) {
      expect tabs.any(tab => tab.edition.block.is_carved(spot))
    }
  }
}

test "whatever two tabs did, nothing is cut or printed that neither of them cut or printed" (
  subject: Subject,
  shared_step: Step,
  my_steps: [Step; 2],
  their_steps: [Step; 2],
) {
  set_time_limit(120s)
  start = after(Rehearsal(subject.picture(), journal: [:transfer]), [shared_step])
  (mine, theirs) = (after(start, my_steps), after(start, their_steps))
  expect_nothing_new(merged(mine, theirs, start.journal.size), [mine, theirs])
}

test "a stroke that was guided to the sun doesn't take the sky once the sun is gone" {
  mine = rehearsed([:cut(:wide, true, moved(sun, 51, 0)), :drag(sky)])
  theirs = rehearsed(first_round())
  expect_nothing_new(merged(mine, theirs, 1), [mine, theirs])
}

test "my strokes follow their printing, and my printing follows their strokes" {
  strokes: List<Act> = [:cut(:wide, true, sun), :drag(sky), :cut(:sweep, false, sky)]
  printing: List<Act> = [:load(:indigo), :roll(sun), :drag(sky), :pull]
  expect carried_over(rehearsed(strokes + printing), rehearsed(one_sheet), 1) == strokes
  expect carried_over(rehearsed(printing), rehearsed(strokes), 1) == printing
}

test "my touch-up goes with my pull, and never reaches their print or lino that they've cut" {
  (pull, cut): (List<Act>, List<Act>) = (strip + [Act.pull], [:cut(:sweep, false, sky)])
  touched = pull + [Act.touch_up]
  expect carried_over(rehearsed(touched), rehearsed(cut), 1) == touched
  expect carried_over(rehearsed(touched), rehearsed(pull), 1) == []
  for theirs in [cut, pull, [Act.touch_up]] {
    expect carried_over(rehearsed(touched), rehearsed(pull + theirs), 1 + pull.size) == []
  }
}

test "my next sheet follows their touch-up" {
  pull = strip + [Act.pull]
  theirs = rehearsed(pull + [Act.touch_up])
  expect carried_over(rehearsed(pull + one_sheet), theirs, 1 + pull.size) == one_sheet
}
