// A run takes weeks, so a buyer may not look at the schedule for that long. They get a mail when
// there's something for them to do.
import error
import json { Json }
import smtp
import server/jobs
import server/mail
import server/saved_state { Tx }
import ./forecast
import ./mail_settings
import ./state { database, State }

pub type News = dried | taken_out | made_late | came_out_early

table News.headline(self) -> Str {
  :dried          => "is dry"
  :taken_out      => "was taken out of its run"
  :made_late      => "will miss its date"
  :came_out_early => "came out early"
}

data Letter { lot: Int, news: News }

Letter is Json { is_saved = true }

data Letters {}

Letters is jobs.Queue {
  name = "letters"
  Value = Letter
}

// The mail is saved with the change, so it's only sent if that goes through.
pub inline fn tell_buyer(db: State, edit tx: Tx, lot: Int, news: News) {
  // Nobody is told that wet boards are dry, or that dry ones came out early.
  proved require if news is :dried { days_to_spare(db, lot) is some(days) and days >= 0 }
  proved require if news is :came_out_early { days_to_spare(db, lot) is some(days) and days < 0 }

  Letters {}.add(edit tx, "buyers", Letter { lot, news })
}

// How many more days a lot was in the kiln than its kind needs, or none until its run has finished.
spec fn days_to_spare(db: State, number: Int) -> Int? {
  lot = try db.lots.row(number)
  some(:finished(started_on, finished_on)) = db.runs.row(try lot.run)?.stage else return none
  finished_on.day_number() - started_on.day_number() - forecast.drying_days(db, lot.kind)
}

// Sends the mail until the server stops.
pub fn send_letters() {
  Letters {}.run_calls(database, :one_peer, job => send(job.value, job.idempotency_key))
}

fn send(letter: Letter, key: Str) {
  buyer_id = database.state().lots.get(letter.lot)?.buyer_id else return
  buyer = database.members().get(buyer_id) else return
  if buyer.disabled { return }
  address =
    smtp.Address.parse_international(buyer.name) else fail jobs.give_up(error.other("bad address"))

  mailer = mail_settings.mailer()
  subject: Text = "Lot {letter.lot} {letter.news.headline()}"
  advice = if letter.news is :came_out_early {
    " Ask the kiln master whether it's dry."
  } else {
    ""
  }

  link: Href = "{mail_settings.site_url()}/lots/{letter.lot}"
  message = smtp.Mail {
    sender: smtp.Mailbox { name: "Kiln Loads", address: mailer.sender },
    to: [smtp.Mailbox { name: "", address }],
    subject,
    text: "{subject}.{advice} See where it stands now:\n\n{link}\n",
  }

  with mail.Transport = mailer.relay { jobs.require_sent(mail.try_send(key, message)) }
}
