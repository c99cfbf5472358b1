// The kiln master's forms for the run that goes into the kiln.
import calls { CallError, Edit }
import editing { Draft }
import time { Date }
import widgets/dialog
import ../../share/codes
import ../../share/messages
import ../../src/board { ShownRun }
import ../../src/recording { DryingDates, FinishDate, ListedLot, LoadingList }
import ./forms { Field, FormButtons, FormDialog }
import ./labels { JoinedDay, KindLabel }
import ./late_warning { WarningDialog, late_warning }

pub view StartDialog(run: ShownRun, today: Date, on.close) {
  live loading = LoadingList {
    run: run.number,
    lots: run.lots.map(lot => ListedLot {
      number: lot.number,
      kind: lot.kind,
      bundles: lot.bundles,
      joined_on: lot.joined_on,
    }),
    days: run.days,
  }

  live decision = calls.deciding_on(@loading)
  var typed_day: Date? = none
  live shutdown = Server.recording.shutdown_met(run.number, @typed_day else today)

  fn record_start(started_on: Date) {
    await Server.recording.start(@decision.seen, "", started_on) catch error {
      if error.code != codes.doubtful_lots { fail error }
      if not await is_confirmed(error.message) { return }
      await Server.recording.start(@decision.seen, error.message, started_on) catch refusal {
        // A lot that came and went meanwhile changes the question, and not the list.
        if refusal.code != "changed_elsewhere" and refusal.code != codes.doubtful_lots {
          fail refusal
        }

        fail CallError { ..refusal, message: messages.lots_have_changed }
      }
    }

    on.close()
  }

  <FormDialog title="Shut the doors on run {run.number}" on.close={on.close()}>
    // allow(unchecked-edit): It only suggests today's date.
    <form on.submit={await record_start(form)}>
      <ul class="list">
        for lot in run.lots {
          <li>
            <div>
              <KindLabel id={lot.kind} name="{lot.bundles} × {lot.kind_name}"/>
              <small><JoinedDay lot={lot} today={today}/></small>
            </div>
            <span class="muted">"Lot {lot.number} · {lot.buyer}"</span>
          </li>
        }
      </ul>
      <p>
        "It will take {labels.days(run.days)}. No lot can join or leave afterward, and this can't be undone."
      </p>
      <Field
        label="Started on"
        name="started_on"
        type="date"
        value="{today}"
        on.input={@typed_day = Date.parse(value)}
        required
      />
      if @shutdown is some(some(name)) {
        <p class="alert warning" role="status">"It would meet the shutdown “{name}”."</p>
      }
      <FormButtons accept="Record the start" on.cancel={on.close()}/>
    </form>
  </FormDialog>
}

// This is a dialog of its own, so that a second press of the form's button can't answer it.
fn is_confirmed(question: Str) -> Bool {
  await dialog.confirm(
    "Start the run as it's listed?",
    "{question} Go back and take out any lot that missed the doors.",
    accept: "Yes, start the run",
    decline: "Go back",
    is_destructive: true,
  )
}

pub view FinishDialog(run: ShownRun, today: Date, on.close) {
  var typed_day: Date? = none

  <FormDialog title="Open the doors on run {run.number}" on.close={on.close()}>
    // allow(unchecked-edit): It only suggests today's date.
    <form
      on.submit={
        await Server.recording.finish(run.number, form)
        on.close()
      }
    >
      if run.due_on is some(due_on) and due_on > (@typed_day else today) {
        <p class="alert warning">
          "It isn't due until {labels.day(due_on, today)}. Are the boards dry?"
        </p>
      }
      <p>"Its lots will be marked as dried, and this can't be undone."</p>
      <Field
        label="Finished on"
        name="finished_on"
        type="date"
        value="{today}"
        on.input={@typed_day = Date.parse(value)}
        required
      />
      <FormButtons accept="Record the finish" on.cancel={on.close()}/>
    </form>
  </FormDialog>
}

pub view ReviseDialog(run: ShownRun, on.close) {
  var draft =
    Draft.of(DryingDates { started_on: run.span.start, due_on: run.due_on else run.span.ready })
  live warning = late_warning(on.saved: on.close())

  fn save(change: Edit<DryingDates>) {
    await @warning.send(accepted => await Server.recording.revise(run.number, accepted, change))
  }

  <WarningDialog
    title="Revise run {run.number}"
    warning={@warning}
    edits={edit @draft}
    key={run.number}
    on.submit={await save(form)}
    on.close={on.close()}
  >
    <Field
      label="Due out on"
      hint="The queued runs move with this."
      type="date"
      value={edit @draft.due_on}
      required
    />
    <Field label="Started on" type="date" value={edit @draft.started_on} required/>
  </WarningDialog>
}

pub view CorrectFinishDialog(run: ShownRun, on.close) {
  var draft = Draft.of(FinishDate { finished_on: run.span.ready })
  live warning = late_warning(on.saved: on.close())

  fn save(change: Edit<FinishDate>) {
    await @warning.send(
      accepted => await Server.recording.correct_finish(run.number, accepted, change)
    )
  }

  <WarningDialog
    title="Correct the finish of run {run.number}"
    warning={@warning}
    edits={edit @draft}
    key={run.number}
    on.submit={await save(form)}
    on.close={on.close()}
  >
    <Field
      label="Finished on"
      hint="The queued runs move with this. This run's buyers aren't mailed again."
      type="date"
      value={edit @draft.finished_on}
      required
    />
  </WarningDialog>
}
