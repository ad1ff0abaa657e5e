// What the person is holding, and where.
import ./rehearsal { Place }
import ./studio
import ./tools { Gouge }

pub var gouge = Gouge.wide
pub var is_guided = true

// This is none while the hand is away from the block.
pub var place: Place? = none
pub var is_down = false

// The spot of the block where a stroke from here would begin.
pub live aim = @place.map(it => {
  is_helped = @is_guided and @gouge.can_be_guided and not @is_down
  if is_helped { studio.current.aim(it.point()) } else { it.point().nearest_spot() }
})

pub fn take_gouge(chosen: Gouge) {
  lift()
  @gouge = chosen
}

pub fn set_guided(is_on: Bool) {
  lift()
  @is_guided = is_on
}

pub fn press(start: Place) {
  @place = start
  @is_down = true
  studio.perform(:cut(@gouge, @is_guided, start))
}

pub fn move_to(next: Place) {
  if @is_down and @place != next { studio.perform(:drag(next)) }
  @place = next
}

pub fn lift() { @is_down = false }

pub fn withdraw() {
  lift()
  @place = none
}
