// Choosing the inks and their levels for a picture of one's own, beside the target that they give.
import icons { Icon }
import ../drafting
import ../ink { Ink, Level, layered }
import ../new_block
import ../paint/pixels
import ../photo { Photo }
import ../picture { OwnPicture }
import ../screens
import ../separation { light_to_dark, unneeded_inks }
import ../words
import ./canvas { Image, Swatch }

pub view Draft(source: Photo) {
  live target = drafting.choice.target(source.lightnesses)
  live unneeded = unneeded_inks(@target)

  // Leaving a level's field may have changed the target since the button was drawn.
  fn start() {
    if not @unneeded.is_empty() { return }
    new_block.choose(:own(OwnPicture { title: source.title, design: @target }))
  }

  <main class="draft">
    <header>
      <button class="ghost" autofocus on.click={screens.show_pictures()}>
        <Icon name={icons.arrow_left}/>"Pictures"
      </button>
      <h1>{source.title}</h1>
    </header>
    <figure>
      <Image key={drafting.choice} pixels={pixels.of_design(@target)} label="The target"/>
      <figcaption class="muted">
        "This is your exact target. Nothing in it is too small to cut."
      </figcaption>
    </figure>
    <section class="stack">
      <fieldset>
        <legend>"Choose two to four inks"</legend>
        <div class="inks">
          for ink in light_to_dark { <InkChoice ink={ink}/> }
        </div>
      </fieldset>
      <fieldset>
        <legend>"Set where each prints"</legend>
        <small>
          "An ink prints on all that's darker than its level. Changing the inks resets these."
        </small>
        for index, level in drafting.choice.levels key index {
          <LevelField
            printed={drafting.choice.inks[..=index]}
            level={level}
            on.set={drafting.set_level(index, value)}
          />
        }
      </fieldset>
      <button class="primary" disabled={not @unneeded.is_empty()} on.click={start()}>
        "Start this block"
      </button>
      <p role="status" class="warning">
        if not @unneeded.is_empty() { {why_not(@unneeded)} }
      </p>
    </section>
  </main>
}

fn why_not(unneeded: [Ink]) -> Text {
  named = words.listed(unneeded.map(ink => "{ink.label}"))
  if unneeded.size == 1 {
    "The {named} is needed nowhere. Raise its level, or choose other inks."
  } else {
    "The {named} are needed nowhere. Raise their levels, or choose other inks."
  }
}

view InkChoice(ink: Ink) {
  <label>
    <input
      type="checkbox"
      checked={drafting.choice.inks.has(ink)}
      disabled={not drafting.choice.can_toggle(ink)}
      on.change={drafting.toggle(ink)}
    />
    <span class="name"><Swatch color={layered([ink])}/>" {ink.label}"</span>
  </label>
}

// The level of the last of these inks, by the color that they print together.
view LevelField(printed: [Ink], level: Int, on.set: Int) {
  label = printed[printed.size - 1].label

  <div class="level">
    <span class="name"><Swatch color={layered(printed)}/>" {label}"</span>
    <input
      type="range"
      aria-label="Slide the {label} level"
      min="0"
      max="255"
      value={level}
      on.input={on.set(value)}
    />
    <input
      type="number"
      aria-label="{label} level"
      min="0"
      max="255"
      value={level}
      on.change={on.set(value)}
    />
  </div>
}
