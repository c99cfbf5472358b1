// The finished runs, and any one run by itself, which prints as a loading list.
import locale
import extra/data_table
import ../../src/account
import ../../src/board { ShownRun }
import ../../src/recording
import ./labels { KindLabel }
import ./layout { Shell }
import ./recording_dialogs { CorrectFinishDialog }
import ./run_card { RunCard }

view HistoryScreen() at "/history" in Shell {
  live runs = await Server.board.history()
  live is_master = await Server.account.is_master()
  live columns = [
    data_table.column("run", "Run", has_data: false),
    data_table.column("span.start", "Started"),
    data_table.column("span.ready", "Finished"),
    data_table.column("days", "Days"),
    data_table.column("load", "Bundles"),
    data_table.column("kinds", "Kinds", cell_class: "wrap", has_data: false),
    data_table.column("late", "Lots on time", has_data: false),
  ]
  live table = data_table.table(@runs, run => "{run.number}", @columns)

  <title>"Finished runs"</title>
  <header>
    <hgroup>
      <h1>"Finished runs"</h1><p>"What went through the kiln, and how long it really took."</p>
    </hgroup>
    if @is_master { <CorrectFinishButton runs={@runs}/> }
  </header>
  <data_table.Table table={@table} label="Finished runs" empty="No run has finished yet.">
    view cell(run, field) { <RunCell run={run} field={field}/> }
  </data_table.Table>
  if @runs.size > 10 { <data_table.Footer table={@table}/> }
}

view CorrectFinishButton(runs: List<ShownRun>) {
  live correctable = Server.recording.correctable_run()

  // The form stays open if another run starts meanwhile, so that it can say why it's refused.
  var correcting: Int? = none

  if @correctable is some(some(number)) {
    <button on.click={@correcting = number}>"Correct run {number}'s finish"</button>
  }
  if runs.first_where(it => it.number == @correcting) is some(run) {
    <CorrectFinishDialog run={run} on.close={@correcting = none}/>
  }
}

view RunCell(run: ShownRun, field: Str) {
  match field {
    "run" => <a class="row-link" href="/runs/{run.number}">"Run {run.number}"</a>
    "span.start" => "{locale.date(run.span.start)}"
    "span.ready" => "{locale.date(run.span.ready)}"
    "days" => "{run.days}"
    "load" => "{run.load} of {run.plan.capacity}"
    "kinds" => <span class="row">
      for id, name in Map.of(run.lots, lot => (lot.kind, lot.kind_name)) key id {
        <KindLabel id={id} name={name}/>
      }
    </span>
    else => {
      on_time = run.lots.count(lot => lot.days_late == 0)
      <span class.danger={on_time < run.lots.size}>"{on_time} of {run.lots.size}"</span>
    }
  }
}

view RunScreen(number: Int) at "/runs/{number}" in Shell {
  live run = await Server.board.one_run(number)
  live kiln = await Server.board.current()

  <title>"Run {number}"</title>
  <header><h1>"Loading list"</h1></header>
  <RunCard run={@run} kiln={@kiln} is_loading_list={true}></RunCard>
}
