// A sheet's wrong patches, of which one can be chosen for a closer look.
import fields
import extra/data_table
import ../faults { Patch }
import ../findings
import ../words

data Row { index: Int, culprit: Text, what: Text, spots: Int }
pub Row is fields.Fields

fn row_for(index: Int, patch: Patch) -> Row {
  Row {
    index,
    culprit: findings.culprit(patch.fault),
    what: findings.what_happened(patch.fault),
    spots: patch.spots.size,
  }
}

pub view PatchTable(patches: [Patch], edit chosen: Int?) {
  live rows = List.filled_by(patches.size, index => row_for(index, patches[index]))
  live columns = [
    data_table.column("culprit", "Cause", width: 104),
    data_table.column("what", "What happened", sortable: false, cell_class: "wrap"),
    data_table.column("spots", "Size", width: 88, numeric: true),
  ]
  live table = data_table.table(@rows, row => "{row.index}", @columns, is_paged: false)

  <hgroup>
    <h3>{patches.size.with_noun("wrong patch", "wrong patches")}</h3>
    <p>"Choose a cause to see what it did, and again to see the whole print."</p>
  </hgroup>
  <data_table.Table table={@table} label="Wrong patches" class="patches" cards={false}>
    view cell(row, field) {
      is_chosen = @chosen == row.index
      match field {
        "culprit" => <button
          class="small"
          aria-pressed={is_chosen}
          on.click={@chosen = if is_chosen { none } else { row.index }}
        >
          {row.culprit}
        </button>
        "what" => <span class="what">{row.what}</span>
        else => "{words.area(row.spots)}"
      }
    }
  </data_table.Table>
}
