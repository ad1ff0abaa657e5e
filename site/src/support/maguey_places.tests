// Places on the maguey's block, for tests. On paper the sun is at the right, so here it's at the
// left.
import ../demonstration { finish_round }
import ../grid { Spot, spot_at }
import ../rehearsal { Act, Place, Rehearsal }

// The sun's disc is bare paper, and has a radius of 48 spots. The sky is marigold, and the ground
// takes both inks.
pub const sun = Place { x: 161, y: 156 }
pub const sky = Place { x: 520, y: 180 }
pub const ground = Place { x: 560, y: 530 }

pub const one_sheet: List<Act> = [:roll_all, :pull]
pub const whole_stack: List<Act> = [:roll_all, :pull, :roll_all, :pull, :roll_all, :pull]

// This takes 12.7 cm², which is all sky but for 40 mm² at the tip of a leaf.
pub const sweep: List<Act> = [
  :cut(:sweep, false, Place { x: 530, y: 160 }),
  :drag(Place { x: 530, y: 260 }),
]

// The roller goes down the block's left side, and leaves the rest dry.
pub const strip: List<Act> = [:roll(Place { x: 100, y: 20 }), :drag(Place { x: 100, y: 580 })]

pub fn on_block(place: Place) -> Spot { spot_at(place.x, place.y) }
pub fn moved(place: Place, x: Int, y: Int) -> Place { Place { x: place.x + x, y: place.y + y } }

pub fn rehearsed(acts: List<Act>) -> Rehearsal {
  Rehearsal(:maguey, journal: [Act.transfer] + acts)
}

// The maestra's nine strokes, which leave nothing to cut before the marigold.
pub fn first_round() -> List<Act> { finish_round(rehearsed([])) }
