// The table of closed polls.
import fields
import time
import extra/data_table
import ../../share/wording
import ../../src/model { Outcome }
import ../../src/polls { Board }

data PastPoll {
  id: Text,
  title: Text,
  outcome: Outcome,
  closed_at: Moment,
  director: Text,
  note: Text,
}

PastPoll is fields.Fields

fn past_poll(board: Board) -> PastPoll? {
  closing = try board.closing
  PastPoll {
    id: board.id,
    title: board.title,
    outcome: closing.outcome,
    closed_at: closing.at,
    director: board.director,
    note: closing.note,
  }
}

pub view PastPolls(boards: List<Board>) {
  live columns = [
    data_table.column("title", "Poll", cell_class: "wrap"),
    data_table.column("outcome", "Outcome"),
    data_table.column("closed_at", "Closed (UTC)"),
    data_table.column("director", "Director"),
    data_table.column("note", "Note", sortable: false, cell_class: "wrap"),
  ]
  live table = data_table.table(
    boards.filter_map(past_poll),
    poll => poll.id,
    @columns,
    default_sort: "-closed_at",
  )

  <section>
    <h2>"Closed polls"</h2>
    <data_table.Table table={@table} label="Closed polls">
      view cell(poll, field) {
        match field {
          "title" => <a class="row-link" href="/polls/{poll.id}">{poll.title}</a>
          "outcome" if poll.outcome is :launched => <span class="pill tone-primary">
            "Launched"
          </span>
          "outcome" => <span class="pill tone-neutral">"Scrubbed"</span>
          "closed_at" => "{time.date(poll.closed_at)} {wording.hour_and_minute(poll.closed_at)}"
          else => "{@table.cell_text(poll, field)}"
        }
      }
    </data_table.Table>
    <data_table.Footer table={@table}/>
  </section>
}
