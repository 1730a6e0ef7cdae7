// Every round on a chosen day: where it goes, how long it takes and who walks it.
import fields
import time { Date }
import extra/data_table { DataTable }
import ../../share/frame
import ../../share/round { Round }
import ../../share/walk
import ../../src/rounds { RoundPlan }
import ./figure { Figure }
import ./layout { Heading, RoundTag, Shell }
import ./round_card { RoundCard }
import ./town_map { Doors, TownMap }
import ./words

view RoundsScreen(edit day: Date? = none) at "/rounds" in Shell {
  live plan = await Server.rounds.plan(@day)

  <Heading eyebrow="Alderwick delivery office" title="Rounds">
    <DayField day={@plan.day} on.choose={@day = value}/>
  </Heading>
  <div class="workbench">
    <div class="stack">
      for round in @plan.rounds { <RoundCard plan={round} day={@day}/> }
    </div>
    <Figure number={1} caption="Who delivers where on {words.day(@plan.day)}">
      <TownMap label="Map of every round">
        for round in @plan.rounds {
          <Doors class="round-{round.round.number}" addresses={round.walk}/>
        }
      </TownMap>
    </Figure>
  </div>
  <section class="panel stack">
    <h2>"Street index"</h2>
    <StreetIndex plans={@plan.rounds}/>
  </section>
}

pub view DayField(day: Date, on.choose: Date) {
  <label class="day">"As on" <input type="date" value={day} on.change={on.choose(value)}/></label>
}

data IndexRow { street: Text, numbers: Text, round: Round, carrier: Text, slots: Text }

IndexRow is fields.Fields

fn index_rows(plan: RoundPlan) -> List<IndexRow> {
  walk.legs(plan.walk).map(leg => IndexRow {
    street: leg.first.street.title,
    numbers: leg.numbers(),
    round: plan.round,
    carrier: plan.carrier?.name else "No carrier",
    slots: frame.span_name(leg.at, leg.size()),
  })
}

view StreetIndex(plans: [RoundPlan]) {
  live rows = plans.flat_map(plan => index_rows(plan))
  live columns = [
    data_table.column("street", "Street"),
    data_table.column("numbers", "Numbers", sortable: false),
    data_table.column("round", "Round"),
    data_table.column("carrier", "Carrier today"),
    data_table.column("slots", "Slots", sortable: false),
  ]
  live table =
    data_table.table(@rows, row => "{row.numbers} {row.street}", @columns, default_sort: "street")

  <DataTable table={@table} label="Street index">
    view cell(row, field) {
      if field == "round" { <RoundTag round={row.round}/> } else { {@table.cell_text(row, field)} }
    }
  </DataTable>
}
