// The gouge or the roller, drawn in place of the pointer.
import ../hand
import ../shapes { Point }
import ../studio
import ../tools { roller_height, roller_width }
import ./canvas { css_of }

pub view HeldTool(point: Point) {
  <g class="tool" transform="translate({point.x} {point.y})">
    match hand.work {
      :carving => <Gouge radius={hand.gouge.width() / 2.0}/>
      :printing => <Roller/>
    }
  </g>
}

view Gouge(radius: F64) {
  edge = radius * 0.6 + 1.0

  <g transform="rotate(-35) translate(0 {radius + 2.0})">
    <path class="steel" d="M {-edge} 0 Q 0 10 {edge} 0 L 4 62 H -4 Z"/>
    <path class="wood" d="M -7 68 Q -9 100 -19 124 Q -22 150 0 150 Q 22 150 19 124 Q 9 100 7 68 Z"/>
    <rect class="brass" x="-8" y="58" width="16" height="12" rx="2"/>
  </g>
  <circle class="reach" r={radius}/>
  <circle class="reach" r="0.8"/>
}

view Roller() {
  (left, top) = (-roller_width / 2.0, -roller_height / 2.0)

  <path class="frame" d="M {left} 0 h -9 v 38 H {9.0 - left} V 0 h -9 M 0 38 V 70"/>
  <rect class="wood" x="-12" y="62" width="24" height="90" rx="11"/>
  <rect
    x={left}
    y={top}
    width={roller_width}
    height={roller_height}
    rx="5"
    stroke="white"
    fill="{css_of(studio.current.edition.ink.pigment)}"
  />
  <rect class="shine" x={left + 6.0} y={top + 9.0} width={roller_width - 12.0} height="6" rx="3"/>
}
