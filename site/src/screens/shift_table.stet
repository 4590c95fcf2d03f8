// A row for each shift that's kept.
import fields
import extra/data_table
import ../rules/history { Shift }
import ../rules/outcome { digits_lost, of_kind }
import ../rules/pace { copying_pace }
import ../rules/summary { totals_of }

data ShiftRow {
  shift: Int,
  tagged: Int,
  bibs: Int,
  misseen: Int,
  forgotten: Int,
  mistyped: Int,
  pace: Int?,
}

ShiftRow is fields.Fields

fn row_for(shift: Shift) -> ShiftRow {
  photos = of_kind(shift.rounds, :photo)
  totals = totals_of(photos)
  ShiftRow {
    shift: shift.number,
    tagged: totals.tagged,
    bibs: totals.bibs,
    misseen: digits_lost(photos, :eyes),
    forgotten: digits_lost(photos, :memory),
    mistyped: digits_lost(photos, :fingers),
    pace: copying_pace(shift.rounds),
  }
}

pub view ShiftTable(shifts: List<Shift>) {
  live columns = [
    data_table.column("shift", "Shift"),
    data_table.column("bibs", "Bibs shown", numeric: true),
    data_table.column("tagged", "Tagged", numeric: true),
    data_table.column("misseen", "Digits misseen", numeric: true),
    data_table.column("forgotten", "Forgotten", numeric: true),
    data_table.column("mistyped", "Mistyped", numeric: true),
    data_table.column("pace", "Copied a minute", numeric: true),
  ]
  live rows = shifts.reversed().map(row_for)
  live table = data_table.table(@rows, row => "{row.shift}", @columns)

  <div class="panel shifts">
    <data_table.Table table={@table} label="Shifts">
      view cell(row, field) {
        if field == "shift" { "Shift {row.shift}" } else { "{@table.cell_text(row, field)}" }
      }
    </data_table.Table>
  </div>
}
