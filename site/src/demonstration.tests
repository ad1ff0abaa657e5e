import ./paint/pixels
import ./picture { Picture, ours }
import ./support/maguey_places { whole_stack }
import ./support/own_pictures

test "following the plan prints every picture perfectly" {
  var rehearsal =
    Rehearsal(each(ours + [own_pictures.bands(), own_pictures.tiles()]), journal: [:transfer])
  while not rehearsal.is_finished() {
    for act in finish_round(rehearsal) + whole_stack { rehearsal.perform(act) }
  }

  for sheet in rehearsal.edition.sheets {
    expect pixels.of_sheet(sheet) == pixels.of_design(rehearsal.design)
  }
}
