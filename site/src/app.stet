// A rehearsal of reduction linocut, in which one block is cut further before each new color.
import widgets/dialog
import ./drafting
import ./keeping
import ./new_block
import ./rehearsal
import ./screens
import ./studio
import ./views/bench { Bench }
import ./views/debrief { Debrief }
import ./views/double_press
import ./views/draft { Draft }
import ./views/plan_pages { PlanPages }
import ./views/top_bar { TopBar }
import ./views/transfer { Transfer }
import ./views/welcome { Welcome }

// A new block is the one way to get lino back. The page only takes one when a picture is chosen, or
// to play back what's saved.
claim never uses studio.open except [new_block.start, keeping.restore]
claim never uses rehearsal.Rehearsal.new except [studio.open, studio.blank]

// A block that has been started, in any tab, is only thrown away if the person says so.
claim before new_block.start(_) {
  keeping.catch_up returned _
    and (new_block.has_work returned false or dialog.confirm returned true)
}

task start_screens_at_the_top {
  restart on screens.shown

  Window.scroll_to("studio")
}

view Page() {
  <div id="studio" class="studio dark" on.pointerdown={double_press.hear(event)}>
    if keeping.is_restored { <Screen key={studio.block_number}/> }
    <dialog.ConfirmDialog/>
  </div>
}

view Screen() {
  if screens.shown is :welcome | :draft { <div class="bunting"></div> } else { <TopBar/> }
  match screens.shown {
    :welcome => <Welcome/>
    :draft => if drafting.source is some(source) { <Draft source={source}/> }
    :transfer => <Transfer/>
    :bench => <Bench/>
    :debrief => <Debrief/>
    :plan => <PlanPages/>
  }
}
