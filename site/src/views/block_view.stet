// The block on the bench, which passes the pointer and the keys on to gesture.stet.
import browser
import ../fresh_print
import ../gesture { Pointer }
import ../grid { side }
import ../paint/lino { Marks }
import ../paint/pixels { everywhere }
import ../shapes { Point, at }
import ../studio
import ./canvas
import ./double_press
import ./held_tool { HeldTool }

fn scale_of(event: PointerEvent) -> F64 { F64(side) / event.width }

fn pointer_of(event: PointerEvent) -> Pointer {
  Pointer {
    id: event.id,
    is_finger: event.touch,
    time_ms: event.time_stamp,
    on_block: at(event.x, event.y) * scale_of(event),
    in_window: at(event.client_x, event.client_y),
  }
}

// A browser sends at most one event a frame, which holds the positions since the one before. Some
// keep only the last.
fn path_of(event: PointerEvent) -> List<Point> {
  last = pointer_of(event)
  native = browser.event_of(event.handle)?.as<browser.PointerEvent>() else return [last.on_block]
  earlier = native.get_coalesced_events() catch _ { [] }
  offsets = earlier.map(it => at(it.client_x, it.client_y) - last.in_window)
  offsets.map(offset => last.on_block + offset * scale_of(event)) + [last.on_block]
}

fn can_start(event: PointerEvent) -> Bool {
  event.button == 0 and not double_press.is_second_half(event)
}

table direction(key: Str) -> (F64, F64)? {
  "ArrowLeft"  => (-1.0, 0.0)
  "ArrowRight" => (1.0, 0.0)
  "ArrowUp"    => (0.0, -1.0)
  "ArrowDown"  => (0.0, 1.0)
  else         => none
}

pub view BlockView(marks: Marks, edit shows_red: Bool) {
  live space_verb = if gesture.is_down {
    "lifts"
  } else if gesture.place is none {
    "shows"
  } else {
    "lowers"
  }

  fn steer(event: KeyEvent) {
    if fresh_print.sheet is not none or event.ctrl or event.alt or event.meta { return }
    if direction(event.key) is some((x, y)) {
      event.prevent_default()
      gesture.press_arrow(at(x, y) * (if event.shift { 2.0 } else { 10.0 }))
    } else if event.key == " " {
      event.prevent_default()
      if not event.repeat { gesture.press_space() }
    }
  }

  <div
    class="block"
    role="application"
    aria-label="Work on the block"
    aria-describedby="block-keys"
    tabindex="0"
    on.keydown={steer(event)}
    on.blur={gesture.interrupt_and_hide()}
    on.pointerdown={gesture.pointer_down(pointer_of(event), can_start(event))}
    on.pointermove={gesture.pointer_move(pointer_of(event), path_of(event))}
    on.pointerup={gesture.pointer_up(pointer_of(event))}
    on.pointercancel={gesture.pointer_cancel(pointer_of(event))}
    on.pointerleave={gesture.pointer_leave()}
  >
    <Lino marks={marks} shows_red={edit @shows_red}/>
    <svg viewBox="0 0 {side} {side}" aria-hidden="true">
      if gesture.place is some(place) { <HeldTool point={place.point()}/> }
    </svg>
    <p id="block-keys">"Arrows move, finely with Shift. Space {@space_verb} the tool."</p>
  </div>
}

view Lino(marks: Marks, edit shows_red: Bool) {
  var painted_marks: Marks? = none
  var painted_acts = 0
  live act_count = studio.current.journal.size

  task repaint {
    restart on @act_count, marks

    await next_draw()
    region = if @painted_marks == marks {
      lino.changed_by(studio.current.journal, @painted_acts)
    } else {
      everywhere
    }

    canvas.put(document.element("canvas#block"), lino.of_block(studio.current, marks, region))

    // A red groove stays red, so only what has just been painted needs a look.
    @shows_red = (@shows_red and marks.cut_early) or lino.has_red(studio.current, marks, region)
    @painted_marks = marks
    @painted_acts = @act_count
  }

  <canvas id="block" width={side} height={side} role="img" aria-label="The block"></canvas>
}
