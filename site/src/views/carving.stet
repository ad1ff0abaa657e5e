// The gouges, and what's left to cut.
import ../advice
import ../hand
import ../maestra
import ../studio
import ../tools { Gouge }
import ../words

pub view CarvingTools() {
  live due = advice.due_spots(studio.current.edition, studio.current.design).size

  <div class="options" role="group" aria-label="Gouges">
    for gouge in Gouge.all {
      <button
        class="plain option"
        aria-label={gouge.label}
        aria-pressed={hand.gouge == gouge}
        on.click={hand.take_gouge(gouge)}
      >
        <Profile gouge={gouge}/>
        <span>"{gouge.label} · {gouge.mm} mm" <small>{gouge.purpose}</small></span>
      </button>
    }
  </div>
  <label>
    <input
      type="checkbox"
      role="switch"
      checked={hand.is_guided and hand.gouge.can_be_guided}
      disabled={not hand.gouge.can_be_guided}
      on.change={hand.set_guided(checked)}
    />
    "Stop at the lines"
  </label>
  <p class="tally">
    if @due == 0 {
      "Nothing left to cut"
    } else {
      "Left to cut: " <strong>{words.area(@due)}</strong>
    }
  </p>
  <button class.primary={@due == 0} on.click={hand.turn_to(:printing)}>"Ready to print"</button>
  <button
    class="ghost"
    disabled={@due == 0 or maestra.demonstrate.running}
    on.click={maestra.demonstrate()}
  >
    "Let the maestra cut the rest"
  </button>
}

// The cutting edge, seen from the front.
view Profile(gouge: Gouge) {
  <svg
    viewBox="-20 -14 40 28"
    width="40"
    aria-hidden="true"
    fill="none"
    stroke="currentColor"
    stroke-width="2.5"
    stroke-linecap="round"
  >
    match gouge {
      :veiner => <path d="M -5 -6 L 0 6 L 5 -6"/>
      :small => <path d="M -5 -5 V 0 A 5 5 0 0 0 5 0 V -5"/>
      :wide => <path d="M -11 -5 A 11 11 0 0 0 11 -5"/>
      :sweep => <path d="M -18 -3 Q 0 10 18 -3"/>
    }
  </svg>
}
