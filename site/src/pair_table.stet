// The lunches in a preview, whether of a round or of a reseating.
import fields
import extra/data_table
import ../../src/proposals { ShownPreview }
import ./parts { DistanceBadge, Party }

data PairRow { turn: Int }
PairRow is fields.Fields

pub view PairTable(preview: ShownPreview) {
  live columns = [
    data_table.column("turn", "Pair", sortable: false, width: 64),
    data_table.column("guests", "Who", cell_class: "wrap", has_data: false),
    data_table.column("steps", "Distance", has_data: false),
  ]
  live rows = List.filled_by(preview.lunches.size, i => PairRow { turn: i + 1 })
  live table = data_table.table(@rows, row => "{row.turn}", @columns)

  <data_table.Table table={@table} label="Pairs">
    view cell(row, field) {
      lunch = preview.lunches.get(row.turn - 1) else return
      match field {
        "guests" => <Party guests={lunch.guests} out_ids={preview.out_ids}/>
        "steps" => <DistanceBadge steps={lunch.steps}/>
        else => "{row.turn}"
      }
    }
  </data_table.Table>
  if @rows.size > 10 { <data_table.Footer table={@table}/> }
}

pub fn has_third(preview: ShownPreview) -> Bool {
  preview.lunches.any(lunch => lunch.guests.size > 2)
}

pub const about_the_third =
  "The number is odd, so the last person joins the pair that they're furthest from."
