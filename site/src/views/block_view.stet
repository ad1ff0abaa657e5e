// The block on the bench, which takes the pointer.
import browser
import ../fresh_print
import ../grid { side }
import ../hand
import ../paint/lino { Marks }
import ../paint/pixels { everywhere }
import ../rehearsal { Place }
import ../shapes { Point, at }
import ../studio
import ./canvas
import ./double_press
import ./held_tool { HeldTool }

fn scale_of(event: PointerEvent) -> F64 { F64(side) / event.width }
fn point_of(event: PointerEvent) -> Point { at(event.x, event.y) * scale_of(event) }
fn in_window(event: PointerEvent) -> Point { at(event.client_x, event.client_y) }

// A browser sends at most one event a frame, which holds the positions since the one before. Some
// keep only the last.
fn path_of(event: PointerEvent) -> List<Point> {
  native = browser.event_of(event.handle)?.as<browser.PointerEvent>() else return [point_of(event)]
  earlier = native.get_coalesced_events() catch _ { [] }
  offsets = earlier.map(it => at(it.client_x, it.client_y) - in_window(event))
  offsets.map(offset => point_of(event) + offset * scale_of(event)) + [point_of(event)]
}

table direction(key: Str) -> (F64, F64)? {
  "ArrowLeft"  => (-1.0, 0.0)
  "ArrowRight" => (1.0, 0.0)
  "ArrowUp"    => (0.0, -1.0)
  "ArrowDown"  => (0.0, 1.0)
  else         => none
}

pub view BlockView(marks: Marks, edit shows_red: Bool) {
  // Only the pointer that began a gesture can go on with it, so a second finger cuts nothing.
  var first_press: PointerEvent? = none
  var fingers = List<Int>()
  var last_in_window: Point? = none
  live space_verb = if hand.is_down {
    "lifts"
  } else if hand.place is none {
    "shows"
  } else {
    "lowers"
  }

  fn press(event: PointerEvent) {
    if event.touch {
      @fingers.push(event.id)
      if @fingers.size > 1 { return add_finger(event) }
    }

    if event.button != 0 or (hand.is_on_block and not is_first(event)) { return }
    if double_press.is_second_half(event) { return }
    @first_press = event
    @last_in_window = in_window(event)
    start = Place.near(point_of(event))
    if event.touch { hand.land(start) } else { hand.press(start) }
  }

  // This goes by when the fingers landed, since a slow phone may hear of either much later.
  fn add_finger(event: PointerEvent) {
    first = @first_press else return
    if first.touch and event.time_stamp - first.time_stamp <= F64(hand.pinch_time.ms()) {
      @first_press = none
      hand.withdraw()
    }
  }

  fn move(event: PointerEvent) {
    if not is_heard(event) { return }
    @last_in_window = in_window(event)
    hand.move_through(path_of(event))
  }

  fn release(event: PointerEvent) {
    forget(event)
    if not is_heard(event) { return }

    // It may have gone further since its last move. If only the page has, that's no part of its
    // path.
    if @last_in_window != in_window(event) { move(event) }
    hand.release()
  }

  fn cancel(event: PointerEvent) {
    forget(event)
    if is_heard(event) { hand.withdraw() }
  }

  fn forget(event: PointerEvent) { @fingers.retain(id => id != event.id) }
  fn is_first(event: PointerEvent) -> Bool { @first_press?.id == event.id }

  fn is_heard(event: PointerEvent) -> Bool {
    is_first(event) or not (hand.is_on_block or event.touch)
  }

  fn steer(event: KeyEvent) {
    if fresh_print.sheet is not none or event.ctrl or event.alt or event.meta { return }
    place = hand.place else Place { x: side / 2, y: side / 2 }
    if direction(event.key) is some((x, y)) {
      event.prevent_default()
      step = at(x, y) * (if event.shift { 2.0 } else { 10.0 })
      hand.move_through([Place.near(place.point() + step).point()])
    } else if event.key == " " {
      event.prevent_default()
      if event.repeat { return }
      @first_press = none
      if hand.is_on_block {
        hand.release()
      } else if hand.place is none {
        hand.move_through([place.point()])
      } else {
        hand.press(place)
      }
    }
  }

  <div
    class="block"
    role="application"
    aria-label="Work on the block"
    aria-describedby="block-keys"
    tabindex="0"
    on.keydown={steer(event)}
    on.blur={hand.withdraw()}
    on.pointerdown={press(event)}
    on.pointermove={move(event)}
    on.pointerup={release(event)}
    on.pointercancel={cancel(event)}
    on.pointerleave={if not hand.is_on_block { hand.withdraw() }}
  >
    <Lino marks={marks} shows_red={edit @shows_red}/>
    <svg viewBox="0 0 {side} {side}" aria-hidden="true">
      if hand.place is some(place) { <HeldTool point={place.point()}/> }
    </svg>
    <p id="block-keys">"Arrows move, finely with Shift. Space {@space_verb} the tool."</p>
  </div>
}

view Lino(marks: Marks, edit shows_red: Bool) {
  var painted_marks: Marks? = none
  var painted_acts = 0
  live act_count = studio.current.journal.size

  task repaint {
    restart on @act_count, marks

    await next_draw()
    region = if @painted_marks == marks {
      lino.changed_by(studio.current.journal, @painted_acts)
    } else {
      everywhere
    }

    canvas.put(document.element("canvas#block"), lino.of_block(studio.current, marks, region))

    // A red groove stays red, so only what has just been painted needs a look.
    @shows_red = (@shows_red and marks.cut_early) or lino.has_red(studio.current, marks, region)
    @painted_marks = marks
    @painted_acts = @act_count
  }

  <canvas id="block" width={side} height={side} role="img" aria-label="The block"></canvas>
}
