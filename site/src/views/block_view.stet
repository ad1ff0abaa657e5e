// The block on the bench, which takes the pointer.
import browser
import ../grid { side }
import ../hand
import ../paint/lino { Marks }
import ../paint/pixels { everywhere }
import ../rehearsal { Place }
import ../shapes { Point, at }
import ../studio
import ./canvas

fn place_of(event: PointerEvent) -> Place {
  Place.near(at(event.x, event.y) * (F64(side) / event.width))
}

pub view BlockView(marks: Marks) {
  // Only the pointer that began a gesture can go on with it, so a second finger cuts nothing.
  var pointer_id: Int? = none

  fn press(event: PointerEvent) {
    if event.button != 0 or not is_heard(event) { return }
    @pointer_id = event.id
    hand.press(place_of(event))
  }

  fn is_heard(event: PointerEvent) -> Bool { not hand.is_down or @pointer_id == event.id }

  <div
    class="block"
    on.pointerdown={press(event)}
    on.pointermove={if is_heard(event) { hand.move_to(place_of(event)) }}
    on.pointerup={if is_heard(event) { hand.lift() }}
    on.pointercancel={if is_heard(event) { hand.withdraw() }}
    on.pointerleave={if not hand.is_down { hand.withdraw() }}
  >
    <Lino marks={marks}/>
    <svg viewBox="0 0 {side} {side}" aria-hidden="true">
      if hand.place is some(place) { <Tool point={place.point()}/> }
    </svg>
  </div>
}

view Lino(marks: Marks) {
  var painted_marks: Marks? = none
  var painted_acts = 0
  live act_count = studio.current.journal.size

  task repaint {
    restart on @act_count, marks

    await next_draw()
    region = if @painted_marks == marks {
      lino.changed_by(studio.current.journal, @painted_acts)
    } else {
      everywhere
    }

    canvas.put(document.element("canvas#block"), lino.of_block(studio.current, marks, region))
    @painted_marks = marks
    @painted_acts = @act_count
  }

  <canvas id="block" width={side} height={side} role="img" aria-label="The block"></canvas>
}

view Tool(point: Point) {
  <g transform="translate({point.x} {point.y})">
    radius = hand.gouge.width() / 2.0
    <g transform="rotate(-35) translate(0 {radius + 2.0})">
      <path
        class="steel"
        d="M {-radius * 0.6 - 1.0} 0 Q 0 10 {radius * 0.6 + 1.0} 0 L 4 62 H -4 Z"
      />
      <path
        class="wood"
        d="M -7 68 Q -9 100 -19 124 Q -22 150 0 150 Q 22 150 19 124 Q 9 100 7 68 Z"
      />
      <rect class="brass" x="-8" y="58" width="16" height="12" rx="2"/>
    </g>
    <circle class="reach" r={radius}/>
    <circle class="reach" r="0.8"/>
  </g>
}
