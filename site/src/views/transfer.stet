// Getting the picture onto the block, which only works in mirror image.
import icons { Icon }
import ../paint/pixels
import ../studio
import ./canvas { Image }

pub view Transfer() {
  live tracing = pixels.of_tracing(studio.current.design)
  live target = pixels.of_design(studio.current.design)
  live has_word = studio.current.picture is not :own(_)
  var is_flipped = false
  var was_rubbed_face_up = false

  fn flip() {
    if rub.running { return }
    @is_flipped = not @is_flipped
    @was_rubbed_face_up = false
  }

  // The wait lets the rubbing be seen. double_press.stet lets quick presses on one button through,
  // so it's the `skip` that makes a double click one rub.
  action rub() {
    skip if running

    block_number = studio.block_number
    await sleep(700ms)
    if studio.block_number != block_number { return }
    if @is_flipped { studio.perform(:transfer) } else { @was_rubbed_face_up = true }
  }

  <main class="transfer">
    <div class="lino">
      <div class="tracing" class.flipped={@is_flipped} class.rubbed={rub.running}>
        <Image pixels={@tracing} label="The tracing"/>
      </div>
    </div>
    <section class="stack">
      <h2>"Transfer the picture"</h2>
      <p>
        "Paper meets the block face down, so every print comes out as the block's mirror image. "
        if @has_word {
          "For the word to read forward on paper, it has to be carved backward."
        } else {
          "For your picture to face the right way on paper, it has to be carved backward."
        }
      </p>
      <div class="row">
        <button class.primary={not @is_flipped} autofocus on.click={flip()}>
          <Icon name={icons.arrow_left_right}/>"Flip the tracing"
        </button>
        <button class.primary={@is_flipped} on.click={rub()}>"Rub it down"</button>
      </div>
      <p role="status" class.warning={@was_rubbed_face_up}>
        if @was_rubbed_face_up {
          "Nothing came off, because the pencil is on top. Flip the tracing first."
        } else if @is_flipped and @has_word {
          "The pencil side is down, and the word reads backward. That's just right."
        } else if @is_flipped {
          "The pencil side is down, and your picture is backward. That's just right."
        } else {
          "Your tracing is on the block, with its pencil side up."
        }
      </p>
      <figure>
        <figcaption class="eyebrow">"Target"</figcaption>
        <Image pixels={@target} label="The target"/>
      </figure>
    </section>
  </main>
}
