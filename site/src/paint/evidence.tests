import ../faults { patches }
import ../rehearsal { Act }
import ../support/maguey_places { ground, rehearsed, sky, whole_stack }

test "the block at an inking has the cuts that came before it, and not the one just after" {
  rehearsal = rehearsed(
    [Act.cut(:wide, false, sky), :roll_all, :pull, :cut(:wide, false, ground)]
      + whole_stack
      + whole_stack
  )
  patch = patches(rehearsal.edition, rehearsal.design, 0)
      .first_where(it => it.fault.inking == 1 and it.fault.cause == :left_standing)
    else panic("the sun was left standing")
  bytes = on_block(rehearsal, patch).bytes

  // Standing lino has 128 of red, and a groove has far more.
  expect bytes[4 * maguey_places.on_block(sky)] > 200
  expect bytes[4 * maguey_places.on_block(ground)] == 128
}
