// A row for each batch that's kept, with the newest first.
import fields
import extra/data_table
import ../rules/batch_log { BatchLog }
import ../rules/score { bibs_in_batch }

data BatchRow {
  batch: Text,
  tagged: Text,
  wrong_tags: Int,
  time: Text,
  bibs_an_hour: Text,
  passed: Text,
  is_best: Bool,
}

BatchRow is fields.Fields

fn row_for(log: BatchLog, at: Int) -> BatchRow {
  score = log.scores[at]
  BatchRow {
    batch: "Batch {log.dropped + at + 1}",
    tagged: "{score.tagged} of {bibs_in_batch}",
    wrong_tags: score.wrong_tags,
    time: score.time_label(),
    bibs_an_hour: score.bibs_an_hour().with_commas(),
    passed: if score.passes() { "Passed" } else { "Didn't pass" },
    is_best: log.best() == at,
  }
}

pub view BatchTable(log: BatchLog) {
  live columns = [
    data_table.column("batch", "Batch", sortable: false),
    data_table.column("tagged", "Bibs tagged", sortable: false, numeric: true),
    data_table.column("wrong_tags", "Wrong tags", sortable: false, numeric: true),
    data_table.column("time", "Time", sortable: false, numeric: true),
    data_table.column("bibs_an_hour", "Bibs an hour", sortable: false, numeric: true),
    data_table.column("passed", "Result", sortable: false),
  ]
  live rows = List.filled_by(log.scores.size, at => row_for(log, at)).reversed()
  live table = data_table.table(@rows, row => row.batch, @columns)

  <div class="panel batches">
    <data_table.Table table={@table} label="Batches">
      view cell(row, field) {
        "{@table.cell_text(row, field)}"
        if field == "batch" and row.is_best { " "<span class="badge success">"Best"</span> }
      }
    </data_table.Table>
  </div>
}
