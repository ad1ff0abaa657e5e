// The finished edition, with each wrong patch traced to the stroke or the inking that made it.
import widgets/tabs
import ../edition { SheetIndex, sheet_count }
import ../faults { Patch, match_per_mille }
import ../findings
import ../grid { side }
import ../paint/evidence
import ../paint/lino { Marks }
import ../paint/pixels { everywhere }
import ../screens
import ../studio
import ./canvas { Image }
import ./keepsake
import ./patch_table { PatchTable }
import ./red_key { RedKey }

const sheets = List.filled_by(sheet_count, sheet => SheetIndex(sheet))

pub view Debrief() {
  var sheet: SheetIndex = 0
  live patches = sheets.map(it => faults.patches(studio.current.edition, studio.current.design, it))

  <main class="debrief">
    <header>
      <hgroup>
        <h2>"Your edition"</h2>
        <p class="totals">
          "{studio.current.strokes.size.with_noun("stroke", "strokes")} and {studio.current.edition.inking_count()} inkings. "
          "This block can never print it again."
        </p>
      </hgroup>
      <tabs.Tabs
        id="sheets"
        aria-label="Sheets"
        items={sheets}
        selected={@sheet}
        on.select={@sheet = value}
      >
        view label(it) {
          "Sheet {it + 1} "
          <small class="score">"{findings.percent(match_per_mille(@patches[it]))} right"</small>
        }
      </tabs.Tabs>
    </header>
    <tabs.Panel id="sheets">
      // Another tab may still touch up the last pull.
      <SheetReport key={(@sheet, studio.sheet_versions)} sheet={@sheet} patches={@patches[@sheet]}/>
    </tabs.Panel>
  </main>
}

view SheetReport(sheet: SheetIndex, patches: [Patch]) {
  var chosen: Int? = none

  <div class="report">
    if @chosen is some(index) {
      <Evidence key={index} sheet={sheet} patch={patches[index]}/>
    } else {
      <Result sheet={sheet}/>
    }
    <section class="stack">
      <p class="lesson">{findings.lesson(patches)}</p>
      if not patches.is_empty() { <PatchTable patches={patches} chosen={edit @chosen}/> }
      <div class="row">
        <button class="primary" on.click={screens.show_pictures()}>"Start a new block"</button>
        <button on.click={keepsake.download(sheet)}>"Save this print"</button>
      </div>
    </section>
  </div>
}

view Result(sheet: SheetIndex) {
  <figure class="large">
    <Image pixels={pixels.of_sheet(studio.current.edition.sheets[sheet])} label="Your print"/>
    <figcaption class="signature">
      <span>"{sheet + 1}/{sheet_count}"</span>
      <span class="title">"“{studio.current.picture.title()}”"</span>
      <span>"Oaxaca"</span>
    </figcaption>
  </figure>
  <div class="beside">
    <figure>
      <figcaption class="eyebrow">"What's left of the block"</figcaption>
      <Image
        class="bare"
        pixels={lino.of_block(studio.current, Marks {}, everywhere)}
        label="The block"
      />
    </figure>
    <TargetFigure/>
  </div>
}

view Evidence(sheet: SheetIndex, patch: Patch) {
  <figure class="large">
    <Image
      pixels={evidence.on_sheet(studio.current.edition.sheets[sheet], patch)}
      label="Your print"
    />
    <figcaption class="signature">{findings.what_happened(patch.fault)}</figcaption>
  </figure>
  <div class="beside">
    <figure>
      <figcaption class="eyebrow">"The block at {findings.culprit(patch.fault)}"</figcaption>
      <Image class="bare" pixels={evidence.on_block(studio.current, patch)} label="The block"/>
      if patch.fault.cause is :cut_early(stroke) { <StrokePath number={stroke}/> }
    </figure>
    <RedKey meaning="where this patch was on the block."/>
    <TargetFigure/>
  </div>
}

view TargetFigure() {
  <figure>
    <figcaption class="eyebrow">"Target"</figcaption>
    <Image pixels={pixels.of_design(studio.current.design)} label="The target"/>
  </figure>
}

// The way that the hand went, from a dot where it began.
view StrokePath(number: Int) {
  points = studio.current.strokes[number - 1].points

  <svg class="stroke" viewBox="0 0 {side} {side}" aria-hidden="true">
    <polyline points={points.map(it => "{it.x},{it.y}").join(" ")} pathLength="1"/>
    <circle cx={points[0].x} cy={points[0].y} r="9"/>
  </svg>
}
