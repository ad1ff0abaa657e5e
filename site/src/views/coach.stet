// The words under the block: a hint if there's one to give, and otherwise what to do next.
import icons { Icon }
import ../advice
import ../fresh_print
import ../hand
import ../hints
import ../ink { layered }
import ../open_miss
import ../studio
import ./canvas { Swatch }

fn current_hint() -> Text? {
  on_last_act = hints.on_last_act(
    studio.current,
    pulled_together: studio.pulled_together,
    is_miss_open: open_miss.is_in_any_tab,
  )
  if on_last_act is some(hint) { return hint }
  if hand.work == :printing { hints.before_printing(studio.current) } else { none }
}

pub view Coach(gives_hints: Bool) {
  live hint = if gives_hints and not hand.is_busy { current_hint() } else { none }
  var last_hint: Text? = none

  // A hint keeps its room while a tool is down, or a scrolled page would slide under the hand.
  task keep_hint {
    run while not hand.is_busy
    restart on @hint

    @last_hint = @hint
  }

  <div class="coach" role="status">
    <p class="instruction"><Instruction/></p>
    if @last_hint is some(hint) {
      <p class="hint" class.stale={hand.is_busy}><Icon name={icons.triangle_alert}/>{hint}</p>
    }
  </div>
}

view Instruction() {
  (inks, round) = (studio.current.design.inks, studio.current.round())

  if round == inks.size {
    "That was the last pull. Hang it up, and see how the edition came out."
  } else if fresh_print.sheet is some(sheet) {
    "Inking {studio.current.edition.inking_count()} is on sheet {sheet + 1}. Look it over, and hang it up to dry."
  } else if hand.work == :printing {
    "Drag the roller over the block, then pull a sheet. Each sheet needs fresh ink."
  } else if advice.should_finish_ink(studio.current.edition, studio.current.design) {
    "Tidy up if you need to, but finish the {inks[round].label} before you cut any further."
  } else if advice.is_empty_round(studio.current.edition, studio.current.design) {
    "There's nothing to cut in this round. All that's standing will print {inks[round].label}."
  } else if round == 0 {
    "Drag to cut away all that stays bare paper. The rest will print {inks[0].label}."
  } else {
    "Cut away all that stays this color: "
    <Swatch color={layered(inks[..round])}/>
    " What's left standing will print {inks[round].label}."
  }
}
