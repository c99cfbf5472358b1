// The queued runs, each with what would happen if a lot joined it, or why it can't.
import icons { Icon }
import time { Date }
import ../../src/board { Board, ShownRun }
import ../../src/offers { Offer }
import ./labels
import ./timeline { Bar, Timeline }

// `verb` is "Add" or "Move". `on.pick` is given a run's number.
pub view RunPicker(offers: List<Offer>, kiln: Board, verb: Str, on.pick: Int) {
  var pointed_at: Int? = none
  live soonest = offers.first_where(offer => offer.refusal is none)
  live previewed = offers.first_where(offer => offer.run == (@pointed_at else @soonest?.run))

  <div class="stack">
    if offers.is_empty() {
      <p class="muted">"There's no run to choose until the kiln master queues one."</p>
    } else if @soonest is none {
      <p class="muted">"None of these runs can take it. A later date or a new run may help."</p>
    }
    <ul>
      for offer in offers {
        <OfferRow
          offer={offer}
          today={kiln.today}
          class.previewed={offer.run == @previewed?.run}
          on.pointerenter={@pointed_at = offer.run}
          on.focusin={@pointed_at = offer.run}
        >
          <button class.primary={offer.run == @soonest?.run} on.click={on.pick(offer.run)}>
            "{verb} to run {offer.run}"
          </button>
        </OfferRow>
      }
    </ul>
    if @previewed is some(offer) {
      <h3>"If it joined run {offer.run}"</h3>
      <Timeline
        bars={kiln.runs.map(run => proposed_bar(run, offer))}
        closures={kiln.closures}
        today={kiln.today}
      />
    }
  </div>
}

fn proposed_bar(run: ShownRun, offer: Offer) -> Bar {
  outlook = offer.queue.first_where(it => it.run == run.number) else return Bar.of(run)
  Bar { ..Bar.of(run), span: outlook.span, deadline: outlook.deadline }
}

view OfferRow(offer: Offer, today: Date, children: view(), ...li) {
  live is_refused = offer.refusal is not none

  // A run that refuses has no button, so its row takes the focus, which previews it.
  <li class="offer" class.refused={@is_refused} tabindex={if @is_refused { 0 }} ...>
    if offer.refusal is some(reason) {
      <Icon name={icons.ban}/>
      <div>
        <strong>"Run {offer.run} can't take it"</strong><p>{reason}</p><ShutdownWait offer={offer}/>
      </div>
    } else {
      <Icon name={icons.circle_check} class="success"/>
      <div>
        <strong>"Run {offer.run}, ready {labels.day(offer.ready_on, today)}"</strong>
        <p>{describe_effect(offer)}</p>
        <ShutdownWait offer={offer}/>
      </div>
      children()
    }
  </li>
}

view ShutdownWait(offer: Offer) {
  if offer.waits_for is some(name) {
    <p>"The run would wait until after the shutdown “{name}”."</p>
  }
}

fn describe_effect(offer: Offer) -> Text {
  if offer.added_days == 0 { return "It fits without making the run any longer." }
  longer = "It adds {labels.days(offer.added_days)} to the run"
  if offer.delayed_lots == 0 { return "{longer}, and holds nobody up." }
  "{longer} and pushes back {offer.delayed_lots.with_noun("other lot", "other lots")}. Every date is still met."
}
