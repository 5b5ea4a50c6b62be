// How the night has gone: a notice at dawn, and a ledger of the mornings, towns and trains.
import fields
import icons { Icon }
import extra/data_table
import widgets/dialog
import ../rules/place { Holder }
import ../rules/railway { letter_count }
import ../rules/route { Express }
import ../rules/standing { Standing, Totals }
import ./planning
import ./report { TownReport }
import ./state

pub view MorningNotice() {
  if not state.report.is_night and state.report.mornings.last() is some(totals) {
    arrived = state.report.mornings.map(morning => morning.of(:delivered))
    <section class="map-card morning" role="status">
      <h2>"Good morning"</h2>
      <p>
        "{totals.of(:delivered).with_commas()} of {letter_count.with_commas()} letters arrived by six."
      </p>
      <p class="muted">{verdict(arrived)}</p>
      <button class="small" on.click={state.open(:ledger)}>"See each town"</button>
      <TotalsList totals={totals}/>
    </section>
  }
}

view TotalsList(totals: Totals) {
  <dl class="totals">
    for standing in Standing.all {
      <div><dt>{standing.title}</dt><dd>{totals.of(standing).with_commas()}</dd></div>
    }
  </dl>
}

fn verdict(mornings: [Int]) -> Text {
  latest = mornings.last() else return ""
  best = mornings[..mornings.size - 1].max() else return "Each of them will be answered tonight."
  if latest > best { "That's your best night yet." } else { "Your best is {best.with_commas()}." }
}

expect verdict([5]) == "Each of them will be answered tonight."
expect verdict([5, 7000, 6]) == "Your best is 7,000."
expect verdict([5, 7, 8]) == "That's your best night yet."

pub view Ledger() {
  <dialog.Dialog class="ledger" aria-label="The ledger" on.close={state.close()}>
    <header>
      <h2>"The ledger for night {state.report.night}"</h2>
      <button class="icon ghost" aria-label="Close" on.click={state.close()}>
        <Icon name={icons.x}/>
      </button>
    </header>
    <TotalsList totals={state.report.census.totals(planning.network)}/>
    if not state.report.mornings.is_empty() { <Mornings/> }
    <Trains/>
    <Towns/>
  </dialog.Dialog>
}

// One of the ledger's tables, whose first column names the rows. Equals keep the order that
// they're given in.
view Figures<Row: fields.Fields + Owned + Copy>(
  table: data_table.table<Row>,
  title: Str,
  ...section,
) {
  <section ...>
    <h3>{title}</h3>
    <data_table.Table table={table} label={title} cards={false} style.max-height="60vh">
      view cell(row, field) {
        text = table.cell_text(row, field)
        "{text.to_int()?.with_commas() else text}"
      }
    </data_table.Table>
  </section>
}

fn column_for(standing: Standing) -> data_table.Column {
  data_table.column(standing.name, standing.title, numeric: true)
}

fn held_by(holder: Holder, standing: Standing) -> Int {
  state.report.census.held_by(holder, standing, planning.network)
}

data MorningRow {
  night: Int,
  delivered: Int,
  no_way: Int,
  left_behind: Int,
  missed_drop: Int,
  on_its_way: Int,
}

MorningRow is fields.Fields

fn morning_row(night: Int, totals: Totals) -> MorningRow {
  MorningRow {
    night,
    delivered: totals.of(:delivered),
    no_way: totals.of(:no_way),
    left_behind: totals.of(:left_behind),
    missed_drop: totals.of(:missed_drop),
    on_its_way: totals.of(:on_its_way),
  }
}

view Mornings() {
  live mornings = state.report.mornings
  live table = data_table.table(
    List.filled_by(@mornings.size, at => morning_row(at + 1, @mornings[at])),
    row => "{row.night}",
    [data_table.column("night", "Night")] + Standing.all.map(column_for),
    is_paged: false,
  )

  <Figures table={@table} title="At six each morning" class="by-morning"/>
}

data TownRow {
  town: Text,
  lit: Int,
  arrived: Int,
  to_come: Int,
  waiting: Int,
  no_way: Int,
  left_behind: Int,
}

TownRow is fields.Fields

fn town_row(figures: TownReport) -> TownRow {
  TownRow {
    town: figures.town.title,
    lit: figures.arrived * 100 / max(figures.expected, 1),
    arrived: figures.arrived,
    to_come: figures.expected - figures.arrived,
    waiting: figures.waiting,
    no_way: held_by(:town(figures.town), :no_way),
    left_behind: held_by(:town(figures.town), :left_behind),
  }
}

view Towns() {
  live columns = [
    data_table.column("town", "Town"),
    data_table.column("lit", "Lit, %", numeric: true),
    data_table.column("arrived", "Arrived", numeric: true),
    data_table.column("to_come", "To come", numeric: true),
    data_table.column("waiting", "Outgoing", numeric: true),
    column_for(:no_way),
    column_for(:left_behind),
  ]
  live table = data_table.table(
    state.report.towns.map(town_row).sorted_by(row => row.town[..]),
    row => row.town,
    @columns,
    default_sort: "-to_come",
    is_paged: false,
  )

  <Figures table={@table} title="Towns" class="by-town"/>
}

data TrainRow { train: Text, no_way: Int, missed_drop: Int }
TrainRow is fields.Fields

fn train_row(express: Express) -> TrainRow {
  TrainRow {
    train: express.title,
    no_way: held_by(:train(express), :no_way),
    missed_drop: held_by(:train(express), :missed_drop),
  }
}

view Trains() {
  live table = data_table.table(
    Express.all.map(train_row).sorted_by(row => row.train[..]),
    row => row.train,
    [data_table.column("train", "Train"), column_for(:no_way), column_for(:missed_drop)],
    is_paged: false,
  )

  <Figures table={@table} title="Trains" class="by-train"/>
}
