// A sheet of paper, which remembers each time that it went through the press.
import ./block { Block, Contact }
import ./grid { Spot, mirror, spot_count }
import ./ink { Color, Ink, layered }

// `inking` counts the pulls of the whole stack, from 1.
pub data Impression { ink: Ink, inking: Int, contacts: List<Contact> }
  where contacts.size == spot_count

pub fn Impression.covers(self, spot: Spot) -> Bool { @contacts[spot] == :ink }

// What it would have been if all the standing lino had been wet.
pub fn Impression.touched_up(self) -> Impression {
  contacts = @contacts.map(it => if it == :dry_lino { Contact.ink } else { it })
  Impression { ink: @ink, inking: @inking, contacts }
}

pub type Sheet { pub readonly impressions: List<Impression> }

pub fn Sheet.new() -> Sheet { Sheet { impressions: [] } }

pub fn Sheet.has_printed(self, ink: Ink) -> Bool { @impressions.any(it => it.ink == ink) }

pub fn Sheet.has_printed_all(self, inks: [Ink]) -> Bool { inks.all(ink => @has_printed(ink)) }

pub fn Sheet.has_received(self, spot: Spot, ink: Ink) -> Bool {
  @impressions.any(it => it.ink == ink and it.covers(spot))
}

// Whether a spot was pressed on standing lino, wet or dry, when this ink was printed.
pub fn Sheet.has_met_lino(self, spot: Spot, ink: Ink) -> Bool {
  @impressions.any(it => it.ink == ink and it.contacts[spot] != :groove)
}

// Whether some standing lino was dry in its last impression.
pub fn Sheet.has_miss(self) -> Bool {
  @impressions.last() is some(it) and it.contacts.has(:dry_lino)
}

// The inks that reached a spot, in the order that they did.
pub fn Sheet.inks_at(self, spot: Spot) -> List<Ink> {
  claim result == @impressions.filter(it => it.covers(spot)).map(it => it.ink)

  var inks = List<Ink>()
  for impression in @impressions {
    if impression.covers(spot) { inks.push(impression.ink) }
  }

  inks
}

pub fn Sheet.color_at(self, spot: Spot) -> Color { layered(@inks_at(spot)) }

pub fn Sheet.print(edit self, edit block: Block, ink: Ink, inking: Int) {
  // A spot gains this ink, on top, just where its mirror image on the block was wet.
  claim every spot: Spot {
    if (old block).is_wet(mirror(spot)) {
      @inks_at(spot) == (old self).inks_at(spot) + [ink]
    } else {
      @inks_at(spot) == (old self).inks_at(spot)
    }
  }

  claim every spot: Spot {
    under = (old self).color_at(spot)
    @color_at(spot) == if (old block).is_wet(mirror(spot)) { ink.over(under) } else { under }
  }

  @impressions.push(Impression { ink, inking, contacts: block.press() })
}

pub fn Sheet.touch_up(edit self) {
  proved require not @impressions.is_empty()
  spec pull = (old @impressions)[(old @impressions).size - 1]

  // A spot gains the last pull's ink, on top, just where the roller missed it.
  claim every spot: Spot {
    if pull.contacts[spot] == :dry_lino {
      @inks_at(spot) == (old self).inks_at(spot) + [pull.ink]
    } else {
      @inks_at(spot) == (old self).inks_at(spot)
    }
  }

  last = @impressions.size - 1
  @impressions[last] = @impressions[last].touched_up()
}
