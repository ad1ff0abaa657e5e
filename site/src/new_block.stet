// Starting a new block throws the present one away, so this asks first. The claims in app.stet keep
// the rest of the page from going around it.
import widgets/dialog
import ./drafting
import ./keeping
import ./picture { Picture }
import ./studio

pub action choose(picture: Picture) {
  skip if running

  // Another tab may change the block while the question is open, and then it's asked again.
  keeping.catch_up()
  while has_work() {
    asked_about = version()
    progress = if studio.current.is_finished() { "finished" } else { "unfinished" }
    is_sure = await dialog.confirm(
      "Start a new block?",
      detail: "Your {progress} {studio.current.picture.title()} and its sheets will be thrown away.",
      accept: "Throw it away",
      is_destructive: true,
    )
    if not is_sure { return }
    keeping.catch_up()
    if version() == asked_about { break }
  }

  start(picture)
}

fn version() -> (Int, Int) { (studio.block_number, studio.current.journal.size) }
fn has_work() -> Bool { studio.current.is_transferred() }

fn start(picture: Picture) {
  drafting.discard()
  studio.open(picture, [])
}
