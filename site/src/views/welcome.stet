// The first screen, which explains the idea and offers the pictures.
import icons { Icon }
import uploads
import ../drafting
import ../ink { layered }
import ../new_block
import ../paint/pixels
import ../photo
import ../picture { Picture, ours }
import ../screens
import ../studio
import ./canvas { Image, Swatch }

pub view Welcome() {
  <main class="welcome">
    <header>
      <hgroup>
        <p class="eyebrow">"Placa perdida · the lost block"</p>
        <h1>"Reduction Linocut Rehearsal"</h1>
        <p>
          "One block prints every color. You carve a little, print the whole stack, and carve some more. "
          "Whatever you cut away keeps the color it has, and " <em>"nothing can be put back."</em>
        </p>
      </hgroup>
      <Stages/>
    </header>
    <div class="row heading">
      <h2>"Choose a picture to print"</h2>
      if studio.current.is_transferred() or studio.current.picture is :own(_) {
        <button class="primary end" on.click={screens.resume()}>
          <span>"Back to your {studio.current.picture.title()}"</span>
        </button>
      }
    </div>
    <div class="choices">
      for index, picture in ours key index {
        <Choice picture={picture} on.choose={new_block.choose(picture)}/>
      }
      <OwnChoice/>
    </div>
  </main>
}

// One sheet as it looks after each ink.
view Stages() {
  live design = Picture.hummingbird.design()

  <ol class="stages" aria-label="How a print builds up">
    for index, ink in @design.inks key index {
      <li>
        <Image
          pixels={pixels.of_design(@design.after(index + 1))}
          label="A sheet after the {ink.label} ink"
        />
        "Cut, then {ink.label}"
      </li>
    }
  </ol>
}

table lesson(picture: Picture) -> Str {
  :maguey      => "Start here. Two rounds of cutting, and a word to carve backward."
  :hummingbird => "There's no green ink. Turquoise has to land on yellow."
  :calavera    => "Four rounds, with small areas that are easy to cut too soon."
  :own(_)      => ""
}

view Choice(picture: Picture, on.choose) {
  live design = picture.design()

  <button class="plain choice" aria-label="Print {picture.title()}" on.click={on.choose()}>
    <Image pixels={pixels.of_design(@design)} label={picture.title()}/>
    <span class="name">
      <strong>{picture.title()}</strong>
      for ink in @design.inks { <Swatch color={layered([ink])}/> }
      <small>"{@design.inks.size} inks"</small>
    </span>
    <span class="muted">{lesson(picture)}</span>
  </button>
}

view OwnChoice() {
  var refusal = ""

  action open(files: List<File>) {
    restart if running

    file = files.first() else return
    @refusal = ""
    match await photo.read(file) {
      some(chosen) => if screens.shown == :welcome { drafting.begin(chosen) }
      none => @refusal = "“{Files.name(file)}” can't be read as a PNG or JPEG picture."
    }
  }

  <div class="own">
    <uploads.DropZone class="blank" on.files={open(value)}>
      <uploads.FileButton accept="image/png,image/jpeg" multiple={false} on.files={open(value)}>
        <Icon name={icons.image_plus}/>"Choose my picture"
      </uploads.FileButton>
      <p role="alert" class="warning">{@refusal}</p>
    </uploads.DropZone>
    <span class="name"><strong>"My picture"</strong> <small>"2 to 4 inks"</small></span>
    <span class="muted">"A PNG or JPEG of your own. It never leaves this device."</span>
  </div>
}
