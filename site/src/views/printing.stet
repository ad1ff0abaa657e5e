// The inks, the press, and the sheet that has just come off it.
import ../edition { SheetIndex, sheet_count }
import ../fresh_print
import ../ink { Ink, layered }
import ../open_miss
import ../paint/pixels
import ../studio
import ../words
import ./canvas { Image, Swatch }

pub view PrintingTools() {
  live dry = studio.current.edition.block.dry_count()

  <div class="options" role="group" aria-label="Inks">
    for ink in studio.current.design.inks { <InkTin ink={ink}/> }
  </div>
  if studio.next_sheet is some(sheet) {
    is_inked = studio.current.edition.can_pull(sheet)
    <p class="tally">
      if @dry == 0 { "Inked all over" } else { "Still dry: " <strong>{words.area(@dry)}</strong> }
    </p>
    <button on.click={studio.perform(:roll_all)}>"Roll the whole block"</button>
    <button class="primary" disabled={not is_inked} on.click={fresh_print.pull()}>
      "Pull sheet {sheet + 1}"
    </button>
    <button class="ghost" on.click={fresh_print.pull_the_rest()}>
      if sheet == 0 { "Roll and pull the whole stack" } else { "Roll and pull the rest" }
    </button>
  }
}

view InkTin(ink: Ink) {
  live printed = studio.current.edition.sheets.count(sheet => sheet.has_printed(ink))

  <button
    class="plain option"
    aria-label="{ink.label} ink"
    aria-pressed={studio.current.edition.ink == ink}
    disabled={@printed == sheet_count}
    on.click={studio.perform(:load(ink))}
  >
    <Swatch color={layered([ink])}/>
    <span>
      <span class="ink-name">{ink.label}</span>
      <small>"On {@printed} of {sheet_count} sheets"</small>
    </span>
  </button>
}

// It starts face down, and turns over like a page.
pub view FreshPrint(sheet: SheetIndex) {
  live print = pixels.of_sheet(studio.current.edition.sheets[sheet])

  fn touch_up() {
    studio.touch_up()
    Window.focus("hang-up")
  }

  <div
    id="fresh"
    on.mount={Window.scroll_into_view("fresh")}
    class="fresh"
    class.leaving={fresh_print.hang_up.running}
    on.click={fresh_print.hang_up()}
  >
    <div class="turning">
      <Image key={studio.sheet_versions[sheet]} pixels={@print} label="The fresh print"/>
    </div>
    // "Touch it up" goes once it's pressed, so a second press that's too late for double_press.stet
    // to drop lands on this row. It mustn't hang the print up, or take the focus.
    <div
      class="buttons"
      role="presentation"
      on.click={event.stop_propagation()}
      on.mousedown={event.prevent_default()}
    >
      <button id="hang-up" class="primary" autofocus on.click={fresh_print.hang_up()}>
        "Hang it up"
      </button>
      if open_miss.is_here {
        <button on.click={touch_up()}>"Touch it up"</button>
      }
    </div>
  </div>
}
