// A buyer describes their boards, sees which runs they can join, and picks one.
import router
import time { Date }
import widgets/toasts
import ../../src/board
import ../../src/kinds
import ../../src/lots
import ../../src/offers { Boards }
import ../../src/records { Bundles, JobName }
import ./labels
import ./layout { Shell }
import ./run_picker { RunPicker }

view NewLotScreen() at "/new-lot" in Shell {
  live kiln = await Server.board.current()
  live listed = await Server.kinds.list()
  var kind: Int? = none
  var bundles: Bundles? = none
  var needed_by: Date? = none
  var job: JobName = ""
  live boards = complete_boards(@kind, @bundles, @needed_by)

  // A kind that's closed once it's chosen stays in the list, and the runs say why they refuse it.
  live offered = @listed.filter(it => it.kind.is_offered or it.id == @kind)

  <title>"Add a lot"</title>
  <header>
    <hgroup>
      <h1>"Add a lot"</h1>
      <p>"It can join any run that has room, as long as nobody's boards end up late."</p>
    </hgroup>
  </header>
  if @offered.is_empty() {
    <p class="empty">"The kiln master hasn't offered any kinds of board yet."</p>
    return
  }

  <div class="with-aside">
    <div class="card stack">
      <h2>"Your boards"</h2>
      <label>
        "Kind of board"
        <select value={edit @kind}>
          <option value="">"Choose a kind"</option>
          for it in @offered {
            <option value={it.id}>"{it.kind.name} ({labels.days(it.kind.days)})"</option>
          }
        </select>
      </label>
      <div><label>"Bundles" <input type="number" min="1" value={edit @bundles}/></label></div>
      <div>
        <label>"Needed by" <input type="date" min="{@kiln.today}" value={edit @needed_by}/></label>
      </div>
      <div>
        <label>"Job (optional)" <input maxlength="80" value={edit @job}/></label>
        <small class="hint">"Only you and the kiln master see this."</small>
      </div>
    </div>
    <div class="stack">
      <h2>"Runs it can join"</h2>
      if @boards is some(boards) {
        <Choices boards={boards} job={@job} kiln={@kiln}/>
      } else {
        <p class="empty">
          "Give a kind, from 1 to 500 bundles and a date, and the runs will show here."
        </p>
      }
    </div>
  </div>
}

fn complete_boards(kind: Int?, bundles: Bundles?, needed_by: Date?) -> Boards? {
  Boards { kind: try kind, bundles: try bundles, needed_by: try needed_by }
}

view Choices(boards: Boards, job: JobName, kiln: board.Board) {
  // The last result isn't kept while the next comes, since its buttons would add different boards.
  live choices = Server.offers.for_new_lot(boards)

  // Each run has a button, and on a slow connection a press on another mustn't add a second lot.
  action add(run: Int) {
    skip if running

    number = await Server.lots.add(run, boards, job)
    toasts.show("Lot {number} is in run {run}.", kind: :success)
    router.push("/")
  }

  if @choices is some(choices) {
    <RunPicker offers={choices} kiln={kiln} verb="Add" on.pick={add(value)}/>
  } else {
    <p class="empty">"Checking the runs…"</p>
  }
}
