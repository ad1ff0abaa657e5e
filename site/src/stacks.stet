// Inks cover only partly, however they're stacked. That needs checking, since a color has just 256
// levels, and rounding can lose the deepest ink of four. The page never runs any of this.
import ./ink { Ink, layered }
import ./picture { Picture, ours }

// All that could lie on one spot: any of these inks, in any order, and none of them twice.
fn stacks_of(inks: [Ink]) -> List<List<Ink>> {
  var stacks: List<List<Ink>> = [[]]
  for top in inks {
    for under in stacks_of(inks.filter(ink => ink != top)) { stacks.push(under + [top]) }
  }

  stacks
}

// How many of those stacks have a color that an earlier one has too.
fn look_alikes(inks: [Ink]) -> Int {
  colors = stacks_of(inks).map(stack => layered(stack))
  colors.size - Set.of(colors).size
}

// The build works this out, so every stack of each of our pictures is tried.
const look_alike_count = ours.sum(picture => look_alikes(picture.inks()))

// So leaving any ink out, or changing their order, always changes a spot's color.
pub proof fn each_stack_has_its_own_color() { claim look_alike_count == 0 }

expect stacks_of([:pink, :black]) == [[], [:pink], [:black, :pink], [:black], [:pink, :black]]
expect stacks_of(Picture.calavera.inks()).size == 1 + 4 + 4 * 3 + 4 * 3 * 2 + 4 * 3 * 2 * 1

// Not just any four inks will do. Under black and indigo, yellow and marigold look the same.
expect look_alikes([:yellow, :marigold, :black, :indigo]) > 0
