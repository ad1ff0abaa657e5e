// The sheets on the drying line, each of which can be taken down for a closer look.
import extra/zoomable { Zoomable }
import widgets/dialog
import ../edition { SheetIndex, sheet_count }
import ../paint/pixels
import ../studio
import ./canvas { Image }

pub view Stack() {
  <div class="drying">
    <p class="eyebrow">"Your sheets"</p>
    <div class="line">
      for sheet in 0..sheet_count { <HungSheet sheet={sheet}/> }
    </div>
  </div>
}

view HungSheet(sheet: SheetIndex) {
  var is_taken_down = false
  live ink_count = studio.current.edition.sheets[sheet].impressions.size

  <button
    class="plain hung"
    aria-label="Look at sheet {sheet + 1}"
    on.click={@is_taken_down = true}
  >
    <Print key={@ink_count} sheet={sheet}/>
  </button>
  if @is_taken_down {
    <CloseUp sheet={sheet} on.close={@is_taken_down = false}/>
  }
}

// Its pixels are in a var, so that they aren't worked out again at every move of the gouge.
view Print(sheet: SheetIndex) {
  var print = pixels.of_sheet(studio.current.edition.sheets[sheet])

  <Image pixels={@print} label="Sheet {sheet + 1}"/>
}

view CloseUp(sheet: SheetIndex, on.close) {
  <dialog.Dialog class="close-up" aria-label="Sheet {sheet + 1}" on.close={on.close()}>
    <div class="stack">
      <div class="row">
        <h2>"Sheet {sheet + 1}"</h2>
        <button class="end" on.click={on.close()}>"Close"</button>
      </div>
      <Zoomable label="Close-up"><Print sheet={sheet}/></Zoomable>
    </div>
  </dialog.Dialog>
}
