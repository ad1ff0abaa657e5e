// The plan to print and take to a real block, with a page for each round.
import browser
import icons { Icon }
import ../design { Design }
import ../ink { layered }
import ../paint/pixels { Region, paint }
import ../plan { Fate }
import ../screens
import ../studio
import ../words
import ./canvas { Image, Swatch }

const sample = Region { left: 0, top: 0, right: 23, bottom: 15 }

pub view PlanPages() {
  // These are vars, so that the pages aren't worked out again at each of another tab's strokes.
  var title = "{studio.current.picture.title()}"
  var design = studio.current.design

  <main class="plan">
    <div class="row controls">
      <button on.click={screens.close_plan()}>
        <Icon name={icons.arrow_left}/>
        if studio.current.is_finished() { "Back to the debrief" } else { "Back to the bench" }
      </button>
      <p class="muted">
        "Print it at actual size, on Letter or A4, so that each block is 20 cm wide."
      </p>
      <button class="primary" autofocus on.click={Window.print()}>
        <Icon name={icons.printer}/>"Print the plan"
      </button>
    </div>
    for round in 0..@design.inks.size {
      <RoundPage title={@title} design={@design} round={round}/>
    }
  </main>
}

view RoundPage(title: Str, design: Design, round: Int) {
  ink = design.inks[round]
  size = plan.spots_to_cut(design, round).size

  <article class="page light">
    <header>
      <div class="steps">
        <h2>{title}</h2>
        <p class="round">"Round {round + 1} of {design.inks.size}"</p>
        <p class="to-cut">
          if size == 0 { "Nothing to cut" } else { "Cut {words.area(size)}" }
        </p>
        <p class="to-roll">"Then roll {ink.label} " <Swatch color={layered([ink])}/></p>
      </div>
      <figure>
        <figcaption>"The sheet after the {ink.label}"</figcaption>
        <Image
          class="bare sheet"
          pixels={pixels.of_design(design.after(round + 1))}
          label="The sheet after round {round + 1}"
        />
      </figure>
    </header>
    <Image
      class="bare lino"
      pixels={pixels.of_round(design, round)}
      label="The block in round {round + 1}"
    />
    <footer>
      <ul aria-label="Key">
        for fate in Fate.all { <li><Sample fate={fate}/>{fate.label}</li> }
      </ul>
      <small>"Mirrored, as you see the block. 20 × 20 cm."</small>
    </footer>
  </article>
}

view Sample(fate: Fate) {
  <canvas
    width={sample.width()}
    height={sample.height()}
    aria-hidden="true"
    on.mount={canvas.put(element, paint(sample, spot => pixels.shade(fate, spot)))}
  ></canvas>
}
