// Two tabs may both go on from the same save. Then one's acts are played after the other's, and an
// act can come to mean something that nobody chose: another ink, another sheet or another area.
import ./rehearsal { Act, Rehearsal }

// Which of my acts still mean the same after theirs. Both journals begin with the same
// `shared_count` acts.
pub fn carried_over(mine: Rehearsal, take theirs: Rehearsal, shared_count: Int) -> List<Act> {
  have_they_printed = theirs.journal[shared_count..].any(act => act is :load(_) | :pull)
  var stroke_count = mine.journal[..shared_count].count(act => act is :cut(_, _, _))
  var acts = List<Act>(), is_kept = false
  for act in mine.journal[shared_count..] {
    match act {
      :cut(_, _, place) => {
        area = mine.strokes[stroke_count].area
        stroke_count += 1
        is_kept = area is none or area == theirs.areas[theirs.aim(place.point())]
      }
      :drag(_) => {}
      :transfer | :roll(_) | :roll_all | :load(_) | :pull => is_kept = not have_they_printed

      // If they've printed, the fresh print is theirs. Any other act of theirs has put mine away.
      :touch_up => is_kept = not have_they_printed and theirs.ends_in_miss()
    }

    if is_kept {
      acts.push(act)
      theirs.perform(act)
    }
  }

  acts
}
