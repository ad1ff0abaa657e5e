// Two tabs may both go on from the same save. Then one's acts are played after the other's.
import ./rehearsal { Act, Rehearsal }

// Which of my acts to play after theirs. Both journals begin with the same `shared_count` acts.
pub fn carried_over(mine: Rehearsal, theirs: Rehearsal, shared_count: Int) -> List<Act> {
  mine.journal[shared_count..]
}
