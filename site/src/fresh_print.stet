// The sheet that has just come off the press in this tab, from its pull until it's put away. Other
// tabs only hear of it through open_miss.stet.
import ./edition { SheetIndex, sheet_count }
import ./gesture
import ./hand
import ./rehearsal { Act }
import ./studio

// It lies over the block until it has reached the line.
pub var sheet: SheetIndex? = none

// A print that's on its way to the line has been put away already.
pub live is_out = @sheet is not none and not hang_up.running
pub live ends_stack = @sheet == sheet_count - 1

pub fn pull() {
  gesture.interrupt_and_hide()
  next = studio.next_sheet else return
  if not studio.current.edition.can_pull(next) { return }
  studio.perform(:pull)
  show(next)
}

pub fn pull_the_rest() {
  gesture.interrupt_and_hide()
  first = studio.next_sheet else return
  sheets = List.filled_by(sheet_count - first, index => SheetIndex(first + index))
  studio.perform_all(sheets.flat_map(_ => [Act.roll_all, Act.pull]), pulled_together: sheets)
  show(sheet_count - 1)
}

// After the last sheet of the stack, it's time to carve again.
fn show(pulled: SheetIndex) {
  @sheet = pulled
  if @ends_stack { hand.put_roller_down() }
}

// The wait is the print's way to the line, in views/printing.css. Until it's over, the print still
// shields the block from the keys, and from a hasty press that's too far from the last one for
// views/double_press.stet to drop.
pub action hang_up() {
  skip if running

  await sleep(500ms)
  @sheet = none
}

// Any other work on the block puts the print away at once.
pub fn clear() {
  hang_up.stop()
  @sheet = none
}
