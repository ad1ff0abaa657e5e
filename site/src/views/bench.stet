// The main screen, with the tools on one side of the block and the paper on the other.
import ../paint/lino { Marks }
import ./block_view { BlockView }
import ./carving { CarvingTools }
import ./target { Target }

var marks = Marks { due: true }

pub view Bench() {
  <main class="bench">
    <section class="tools" aria-label="Tools">
      <CarvingTools/>
    </section>
    <section class="work" aria-label="Block"><BlockView marks={@marks}/></section>
    <section class="paper" aria-label="Paper">
      <Target/>
      <div class="aids">
        <p class="eyebrow">"Help from the maestra"</p>
        <label>
          <input type="checkbox" role="switch" checked={edit @marks.due}/>"Chalk what to cut"
        </label>
      </div>
    </section>
  </main>
}
