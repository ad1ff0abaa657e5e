// The sheets on the drying line, each of which can be taken down for a closer look.
import extra/zoomable { Zoomable }
import widgets/dialog
import ../edition { SheetIndex, sheet_count }
import ../grid { Spot }
import ../hand
import ../losses { lost_spots }
import ../open_miss
import ../paint/pixels
import ../studio
import ../words
import ./canvas { Image }
import ./double_press

pub view Stack(shows_losses: Bool) {
  <div class="drying">
    <p class="eyebrow">"Your sheets"</p>
    <div class="line">
      for sheet in 0..sheet_count { <HungSheet sheet={sheet} shows_losses={shows_losses}/> }
    </div>
  </div>
}

view HungSheet(sheet: SheetIndex, shows_losses: Bool) {
  var is_taken_down = false
  live act_count = studio.current.journal.size
  var lost = List<Spot>()

  // This goes over the whole sheet, so it waits for the hand to rest.
  task find_losses {
    run while not hand.is_busy
    restart on @act_count, shows_losses, open_miss.is_in_any_tab

    await sleep(300ms)
    @lost = if shows_losses {
      lost_spots(
        studio.current.edition,
        studio.current.design,
        sheet,
        is_miss_open: open_miss.is_in_any_tab,
      )
    } else {
      []
    }
  }

  <button
    class="plain hung"
    aria-label="Look at sheet {sheet + 1}"
    on.click={@is_taken_down = true}
  >
    <Print key={studio.sheet_versions[sheet]} sheet={sheet}/>
    <small class="lost">
      if not @lost.is_empty() { "{words.area(@lost.size)} lost" }
    </small>
  </button>
  if @is_taken_down {
    <CloseUp sheet={sheet} lost={@lost} on.close={@is_taken_down = false}/>
  }
}

// Its pixels are in a var, so that they aren't worked out again at every move of the gouge.
view Print(sheet: SheetIndex, marked: [Spot] = []) {
  var print = pixels.of_marked_sheet(studio.current.edition.sheets[sheet], marked)

  <Image pixels={@print} label="Sheet {sheet + 1}"/>
}

view CloseUp(sheet: SheetIndex, lost: [Spot], on.close) {
  <dialog.Dialog
    class="close-up"
    aria-label="Sheet {sheet + 1}"
    on.close={on.close()}
    on.pointerdown={double_press.hear(event)}
  >
    <div class="stack">
      <div class="row">
        <h2>"Sheet {sheet + 1}"</h2>
        <button class="end" on.click={on.close()}>"Close"</button>
      </div>
      <Zoomable label="Close-up">
        <Print key={(studio.sheet_versions[sheet], lost.size)} sheet={sheet} marked={lost}/>
      </Zoomable>
      if not lost.is_empty() {
        <small>"What's hatched needs an ink that it can no longer get."</small>
      }
    </div>
  </dialog.Dialog>
}
