// The first screen, which explains the idea and offers the pictures.
import ../design { Design }
import ../ink { layered }
import ../paint/pixels
import ../picture { Picture }
import ./canvas { Image, Swatch }

pub view Welcome(on.choose: Picture) {
  <main class="welcome">
    <header>
      <hgroup>
        <p class="eyebrow">"Placa perdida · the lost block"</p>
        <h1>"Reduction Linocut Rehearsal"</h1>
        <p>
          "One block prints every color. You carve a little, print the whole stack, and carve some more. "
          "Whatever you cut away keeps the color it has, and " <em>"nothing can be put back."</em>
        </p>
      </hgroup>
      <Stages/>
    </header>
    <h2>"Choose a picture to print"</h2>
    <div class="choices">
      for picture in Picture.all {
        <Choice picture={picture} on.choose={on.choose(picture)}/>
      }
    </div>
  </main>
}

// One sheet as it looks after each ink.
view Stages() {
  live design = Picture.hummingbird.design()

  <ol class="stages" aria-label="How a print builds up">
    for index, ink in @design.inks key index {
      <li>
        <Image
          pixels={pixels.of_design(@design.after(index + 1))}
          label="A sheet after the {ink.label} ink"
        />
        "Cut, then {ink.label}"
      </li>
    }
  </ol>
}

view Choice(picture: Picture, on.choose) {
  live design = picture.design()

  <button class="plain choice" aria-label="Print {picture.title}" on.click={on.choose()}>
    <Image pixels={pixels.of_design(@design)} label={picture.title}/>
    <span class="name">
      <strong>{picture.title}</strong>
      for ink in @design.inks { <Swatch color={layered([ink])}/> }
      <small>"{@design.inks.size} inks"</small>
    </span>
    <span class="muted">{picture.lesson}</span>
  </button>
}
