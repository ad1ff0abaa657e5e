// Plays the maestra's strokes on the block, slowly enough to be watched.
import ./demonstration
import ./gesture
import ./studio

const longest_demonstration = 8s

pub action demonstrate() {
  skip if running

  gesture.interrupt()
  start = Clock.monotonic()
  acts = demonstration.finish_round(studio.current)
  for done, act in acts {
    studio.perform(act)

    // A photo can take thousands of strokes, so she only pauses while she's ahead of time.
    is_ahead = (Clock.monotonic() - start) * acts.size <= longest_demonstration * (done + 1)
    if is_ahead { await sleep(16ms) }
  }
}
