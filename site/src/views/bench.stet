// The main screen, with the tools on one side of the block and the paper on the other.
import widgets/tabs
import ../fresh_print
import ../hand { Work }
import ../paint/lino { Marks }
import ../studio
import ./block_view { BlockView }
import ./carving { CarvingTools }
import ./coach { Coach }
import ./printing { FreshPrint, PrintingTools }
import ./red_key { RedKey }
import ./stack { Stack }
import ./target { Target }

// These two switches are outside the view, so that they outlast a block.
var shows_chalk = true
var gives_hints = true

pub view Bench() {
  live marks = Marks { due: @shows_chalk, cut_early: @gives_hints }
  var shows_red = false

  <main class="bench">
    // The tools change after a stack's last pull, so they wait until that sheet is hung up.
    <section class="tools" aria-label="Tools" inert={fresh_print.ends_stack}>
      <tabs.Tabs
        id="work"
        aria-label="Work"
        items={Work.all}
        selected={hand.work}
        on.select={hand.turn_to(value)}
      >
        view label(work) { {work.label} }
      </tabs.Tabs>
      <tabs.Panel id="work" class="toolbox">
        match hand.work {
          :carving => <CarvingTools/>
          :printing => <PrintingTools/>
        }
      </tabs.Panel>
    </section>
    <section class="work" aria-label="Block">
      <div class="bed">
        <BlockView marks={@marks} shows_red={edit @shows_red}/>
        if fresh_print.sheet is some(sheet) {
          <FreshPrint key={studio.current.edition.inking_count()} sheet={sheet}/>
        }
      </div>
      // It keeps its room, so that the page doesn't move under the gouge when it appears.
      <RedKey
        class="key"
        class.unneeded={not @shows_red or fresh_print.is_out}
        meaning="cut while a sheet still needed ink there."
      />
      <Coach gives_hints={@gives_hints}/>
    </section>
    <section class="paper" aria-label="Paper">
      <Target/>
      <Stack shows_losses={@gives_hints}/>
      <div class="aids">
        <p class="eyebrow">"Help from the maestra"</p>
        <label>
          <input type="checkbox" role="switch" checked={edit @shows_chalk}/>"Chalk what to cut"
        </label>
        <label><input type="checkbox" role="switch" checked={edit @gives_hints}/>"Hints"</label>
      </div>
    </section>
  </main>
}
