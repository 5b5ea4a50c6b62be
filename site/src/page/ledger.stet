// How the night has gone: a notice at dawn, and a ledger of all the towns.
import fields
import icons { Icon }
import extra/data_table
import widgets/dialog
import ../rules/railway { letter_count }
import ../rules/standing { Standing, Totals }
import ./report { TownReport }
import ./state

pub view MorningNotice() {
  if not state.report.is_night and state.report.mornings.last() is some(totals) {
    arrived = state.report.mornings.map(morning => morning.of(:delivered))
    <section class="map-card morning" role="status">
      <h2>"Good morning"</h2>
      <p>
        "{totals.of(:delivered).with_commas()} of {letter_count.with_commas()} letters arrived by six."
      </p>
      <p class="muted">{verdict(arrived)}</p>
      <button class="small" on.click={state.open(:ledger)}>"See each town"</button>
      <TotalsList totals={totals}/>
    </section>
  }
}

view TotalsList(totals: Totals) {
  <dl class="totals">
    for standing in Standing.all {
      <div><dt>{standing.title}</dt><dd>{totals.of(standing).with_commas()}</dd></div>
    }
  </dl>
}

fn verdict(mornings: [Int]) -> Text {
  latest = mornings.last() else return ""
  best = mornings[..mornings.size - 1].max() else return "Each of them will be answered tonight."
  if latest > best { "That's your best night yet." } else { "Your best is {best.with_commas()}." }
}

expect verdict([5]) == "Each of them will be answered tonight."
expect verdict([5, 7000, 6]) == "Your best is 7,000."
expect verdict([5, 7, 8]) == "That's your best night yet."

data Row { town: Text, lit: Int, arrived: Int, to_come: Int, waiting: Int }
Row is fields.Fields

fn row_for(figures: TownReport) -> Row {
  Row {
    town: figures.town.title,
    lit: figures.arrived * 100 / max(figures.expected, 1),
    arrived: figures.arrived,
    to_come: figures.expected - figures.arrived,
    waiting: figures.waiting,
  }
}

pub view Ledger() {
  live columns = [
    data_table.column("town", "Town"),
    data_table.column("lit", "Lit, %", numeric: true),
    data_table.column("arrived", "Arrived", numeric: true),
    data_table.column("to_come", "To come", numeric: true),
    data_table.column("waiting", "Outgoing", numeric: true),
  ]
  live table = data_table.table(
    state.report.towns.map(row_for),
    row => row.town,
    @columns,
    default_sort: "-to_come",
    is_paged: false,
  )

  <dialog.Dialog class="ledger" aria-label="The ledger" on.close={state.close()}>
    <header>
      <h2>"The ledger for night {state.report.night}"</h2>
      <button class="icon ghost" aria-label="Close" on.click={state.close()}>
        <Icon name={icons.x}/>
      </button>
    </header>
    if not state.report.mornings.is_empty() {
      <p class="mornings">
        "Arrived by morning: {state.report.mornings.map(totals => totals.of(:delivered).with_commas()).join("; ")}"
      </p>
    }
    <data_table.Table table={@table} label="Towns" cards={false} style.max-height="60vh">
      view cell(row, field) {
        text = @table.cell_text(row, field)
        "{text.to_int()?.with_commas() else text}"
      }
    </data_table.Table>
  </dialog.Dialog>
}
