// The table of requests, to search, sort and filter.
import fields
import locale
import time { Date }
import extra/data_table { DataTable }
import ../../share/stage { Stage }
import ../../src/requests { Side, Summary }
import ./title_block { StageBadge }

data Row {
  id: Text,
  stretch: Text,
  from: Text,
  to: Text,
  starts_on: Date,
  status: Text,
  stage: Stage,
}

Row is fields.Fields

fn Row.new(summary: Summary) -> Row {
  Row {
    id: summary.id,
    stretch: summary.proposal.stretch.title(),
    from: summary.giver.map(giver => side_text(giver)) else "New houses",
    to: side_text(summary.receiver),
    starts_on: summary.proposal.starts_on,
    status: summary.stage.title,
    stage: summary.stage,
  }
}

fn side_text(side: Side) -> Text { "{side.round.number} · {side.carrier else "No carrier"}" }

pub view RequestTable(summaries: [Summary]) {
  live rows = summaries.map(summary => Row(summary))
  live columns = [
    data_table.column("stretch", "Stretch"),
    data_table.column("id", "Request"),
    data_table.column("from", "From round"),
    data_table.column("to", "To round"),
    data_table.column("starts_on", "Starts"),
    data_table.column("status", "Status", filter: true),
  ]
  live table = data_table.table(@rows, row => row.id, @columns)

  <DataTable table={@table} label="Requests">
    view cell(row, field) {
      match field {
        "stretch" => <a class="row-link" href="/requests/{row.id}">{row.stretch}</a>
        "starts_on" => "{locale.date(row.starts_on)}"
        "status" => <StageBadge stage={row.stage}/>
        else => "{@table.cell_text(row, field)}"
      }
    }
  </DataTable>
}
