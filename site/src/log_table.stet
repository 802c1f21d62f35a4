// Everything that has happened in a poll, newest first.
import extra/data_table { DataTable }
import ../../share/wording
import ../../src/poll_log { Line }

// A long log comes a part at a time, and `before` is the number of the entry that follows this
// part.
pub view LogTable(lines: List<Line>, edit before: Int?) {
  live columns = [
    data_table.column("at", "Time (UTC)", searchable: false),
    data_table.column("author", "Who", filter: true, cell_class: "card-top"),
    data_table.column("system", "System", filter: true),
    data_table.column("what", "What", sortable: false, cell_class: "wrap"),
    data_table.column("note", "Note", sortable: false, cell_class: "wrap"),
  ]
  live table = data_table.table(lines, line => "{line.number}", @columns)

  <section class="log">
    <h2>"Log"</h2>
    if lines.first() is some(newest)
        and lines.last() is some(oldest)
        and (oldest.number > 1 or @before is not none) {
      <div class="row">
        <p class="muted">"This table has entries {oldest.number} to {newest.number}."</p>
        <button class="small" disabled={oldest.number == 1} on.click={@before = oldest.number}>
          "Earlier entries"
        </button>
        <button class="small" disabled={@before is none} on.click={@before = none}>
          "Latest entries"
        </button>
      </div>
    }
    <DataTable table={@table} label="Log">
      view cell(line, field) {
        match field {
          "at" => <span class="number">
            "{wording.day(line.at)} {wording.to_the_second(line.at)}"
          </span>
          else => "{@table.cell_text(line, field)}"
        }
      }
    </DataTable>
  </section>
}
