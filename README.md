# Kiln Loads

A planner for a shared timber drying kiln. The kiln master sets drying days and the kiln's calendar, queues runs, and records when they start and finish. A buyer describes a lot, sees which runs it can join and how far it would push the others back, and picks one. Until its run starts, they can correct its kind, bundles, date and job, and it keeps its number and its place. [NOTES.md](NOTES.md) has the rules.

A start can be recorded days afterward. The kiln master is then asked about any lot that joined, had its kind or bundles changed, or was withdrawn or moved away, on or after that date. Until the next start is recorded, they can correct the last finish on History.

    ADMIN_EMAIL=you@example.com ADMIN_PASSWORD=a-long-password stet run --watch

Open http://127.0.0.1:8081 and sign in with those. Set the time zone and the calendar, add some kinds of board, and queue a run. Invite each buyer at /people, and `stet run` prints the mail that it would send them. An admin can do all that a kiln master can, and gives that role at /people. Admins can demote or disable each other.

To check a change, run `stet prove --thorough` and `stet test --thorough --scripts`. The tests need Node 22.15 or later, and Chromium.

## What it can't catch
**The question at a start**
- Confirming starts the run as it's listed. If other boards are inside, the kiln master has to revise its due day, and nothing checks that they do. The question doesn't say what a changed lot was before.
- It doesn't name a lot that the kiln master took out, or what happened before a release that kept those days. No hour is kept, so all of the start date counts.
- It's only asked as the start is recorded. Revising a start to an earlier day asks nothing.
- A run that every lot has left can't be started, even if their boards are inside.

**Invitations from someone who is disabled or demoted**
- Only the open ones that they were the last to send are ended. An account that has accepted stays, and so does any role that they gave, even to someone else's invitee.
- An invitation from before senders were kept isn't ended. So look through /people when an admin leaves.

**Boards that come out early**
- The mail compares the recorded days with the kind's drying days, as those are when the finish is recorded. It can't know whether the boards are dry, or whether the kiln was working all that time.
- Correcting the finish sends that run's buyers nothing, even if their mail would now have been different.
- Only the mail says that a lot came out early. It's still listed under "Dried", and wet boards have to be booked as a new lot.

## What's proved, and what's tested
Here a run has "started" once the kiln master has recorded that. If its doors were shut earlier, its lots can still be changed or withdrawn until then, and the run's length follows them. A lot is "late" if it will be ready after the day that it's needed. One that's on time can still be pushed back as far as that day.

**Proved for every call that saves,** including any that's added later, and checked again on every change (src/state.stet):
- A lot joins a run, moves to one, or gets more bundles or a slower kind there, only if no lot in that run or a later one will be late, going by the calendar.
- A lot is never given a sooner date that its run would miss.
- A run's load is the sum of its lots' bundles.
- No lot joins or leaves a started run, and none of its lots gets another kind, count, date or job. A kind can still be renamed.
- Buyers add, change, move and withdraw only their own lots. The kiln master can take someone else's out of a queued run and give a reason, but can't move or delete it, or change its boards, date or job.
- Only a kiln master or an admin changes drying days or the calendar, or plans and records runs. No kind is deleted.
- Only one run is drying at a time, and a run never goes back from drying to queued, or from finished to drying.
- A drying run is never planned shorter than its slowest lot needed when its start was recorded, even if the drying days have changed since. The kiln master can still record that it finished early.
- A lot keeps the day on which it joined its run or moved to it. Nothing else changes that day, not even a new kind or more bundles.
- A lot keeps the latest day on which its kind or bundles changed. A run keeps the latest day on which each lot was withdrawn or moved from it, with its kind and bundles then.
- No run starts until these are marked as confirmed: each of its lots that joined or changed on or after its start date, and each that was withdrawn or moved from it on or after that date. Revising a start isn't held to this.
- A finished run's start never changes. Its finish only does while no other run has been in the kiln since that start, and never to a day before it.
- No start or finish is recorded after today, and the time zone can't change to one where such a day hasn't come.

**Proved for every call too,** but not checked again as it runs:
- If no two recorded runs overlap, no call makes any overlap (src/state.stet).
- A buyer is only sent the news that a lot is dry if its recorded days in the kiln are at least what its kind then needs, and that it came out early if they're fewer (src/lot_mail.stet).

**Proved of the calls that the app has now:**
- A new lot is accepted exactly when its kind is offered, its date hasn't passed, its run is queued and has room, and no lot in that run or a later one would be late. It's saved with the kind, bundles and date that were asked for, and no other lot changes (src/lots.stet).
- A buyer can withdraw a lot exactly when it's theirs and in no started run. They can move it on the same terms, if the other run is queued and has room, and no lot in that run or a later one would be late.
- A change to a lot that's accepted saves its kind, bundles, date and job just as they were sent, and any new kind is one that's offered. The lot keeps its number, its run and any reason why it was taken out, and no other lot changes.
- Until its run starts, a lot's buyer can always cut it down to fewer bundles, if they change nothing else and their form is up to date.
- Adding or moving a lot never makes another queued lot late that was on time. Changing a lot never makes any lot late, or a late one later still (src/lot_edits.stet).
- Runs are planned in the queue's order, and each lasts as long as its slowest lot needs. No two queued runs overlap, and none starts before its earliest day or before the kiln is free (src/timetable.stet, schedule.stet).
- A drying run is ready on the first working day that's neither before its due date nor before today (src/timetable.stet).
- Every queued run is planned to start and be ready on working days, with no day of a shutdown in between. It waits for the changeover after each earlier run that has lots, and starts on the first day that allows all this (src/forecast.stet, workdays.stet).
- A change to the calendar only makes a queued or drying lot late, or a late one later still, if it comes with the warning that names that lot and how late it will be. Each call checks that before it saves (src/calendar.stet).
- A corrected finish is saved as it was typed, and changes no other run's record. It only makes a lot late, or later, on the same terms as a change to the calendar (src/recording.stet).
- Only the first queued run starts, never empty, and it's due when its slowest lot is dry. It only marks lots as confirmed if the start comes with the question about just those lots (src/recording.stet).
- A lot's job, and why it was taken out, can only be read by its buyer, kiln masters and admins (src/access.stet). They make no difference to what anyone else gets when they look up runs, lots or offers (src/privacy.stet).

**Checked by the compiler** (src/main.stet): no code signs anyone up or adds an account, apart from the admin that the settings add, and only a kiln master's or an admin's call invites people. The check lists the ways that Stet's library has today to make an account, so look again after upgrading Stet.

**Checked on every change, but not proved for every call:** that a run's load fits its capacity, that only a kiln master or an admin sets the time zone or someone else's name, and that no open invitation's recorded sender is disabled, or ranks lower than when they sent it.

**Only tested:**
- Privacy: that no reply gives away whose a lot is, and that no reply to a save gives away its job or why it was taken out.
- Lots: that a refused or interrupted change saves nothing, which rests on Stet's store, and that the other valid changes are accepted, such as more bundles or a new kind.
- Runs: that a start is stopped if its lots have changed since the kiln master looked, that a valid correction of the last finish is accepted, and the other limits on their days.
- The calendar: that it's saved as it was entered, the limits on a new closure's last day, and that no start or finish is refused because of it.
- Warnings: that the kiln master gets one when a change to anything but the calendar or a finish makes a lot late, the wording of the warnings and of the question at a start, and that the page waits for an answer.
- The screens, with their dates and figures, the search, the runs that they offer and what they say about shutdowns.
- Invitations: that each is saved with its sender, and that an ended one's link stops working.
- Mail: its wording, and that each lot gets one when its run finishes.
- Time zones, accounts, and that old data opens.

The tests break each rule on purpose, and include old screens, races, lost replies and crashes. They also play random seasons, with several buyers and a kiln master, against a plain model.

**Where the proofs stop:**
- src/forecast.stet defines the order, the room and the dates from the saved rows, and the first half of src/workdays.stet defines working days and when a run may start. The proofs take those as right, so read them against NOTES.md. They also take `State.today`, `Gap.of`, the roles' ranks and `Stage.recorded_on` as right.
- They take it that the server's clock never goes back a day.
- They rely on Stet's store, and on its word for who is calling. They don't cover a call that panics, which gets a 500 and saves nothing.
- They're about what this release saves. As the server starts up, it checks older data for just three things: that loads add up, that each lot's job belongs to its buyer, and that at most one run is drying.
- A lot that joined before days of joining were kept is only asked about at a start if it has since changed or left. A run that was drying then can't be planned shorter than it was at the time.

## Where things are
| | |
|-|-|
| src/schedule.stet | The heart of it: run lengths, dates, and whether a lot fits |
| src/workdays.stet | Working days, and when the calendar lets a run go in and come out |
| src/timetable.stet | Builds the schedule's queue from the saved rows |
| src/records.stet, state.stet, rules.stet, date_rules.stet, access.stet | What's saved, how it may change, and who may see it |
| src/kinds.stet, calendar.stet, planning.stet, recording.stet, lots.stet | What people do |
| src/board.stet, offers.stet | What the screens read |
| src/forecast.stet, mirror.stet, lot_edits.stet, privacy.stet | Definitions and proofs, which never run |
| site/src/ | The page, which starts in app.stet |

The page uses Stet's look, data tables, sortable list, dialogs, menus, tabs, toasts, tooltips and combobox. Two parts were left where they might have fitted. A run's card lists its few lots as links, since a data table's header and sorting on every card would crowd it. The kind of board is a plain select and not a combobox, since a workshop has few kinds. The working weekdays are seven checkboxes and not a MultiSelect, so that the whole week shows. The list of lots keeps the data table's search box, but site/src/lot_search.stet decides what it finds. The timeline and the kiln are drawn by hand, as there's no part for charts.

## Putting it online
Stet's pages are experimental, and `stet doc KNOWN.pages` lists their known bugs.

For a hosting service, run `stet release --verify --target x86_64-linux-gnu` and then `stet deploy docker`, which adds a Dockerfile and out/backup. Ship everything in out/, and give it these settings. `stet doc DEPLOY BACKUPS` has the rest.
- HOST=0.0.0.0 serves other machines, and PORT is 8080 by default. HOSTS lists the names that people call it by, separated by commas, such as notes.example.com or a router's nas.lan or nas.fritz.box. The server refuses any other, apart from an address or a local name such as localhost.
- STET_BEHIND_PROXY=https says that a proxy in front of it handles TLS. With no proxy, as on a local network, set it to `none`. Passwords and cookies then travel unencrypted.
- DATA is the folder that it saves in, which has to be on a disk that lasts. After the first start, set DATA_THERE=1, so that it won't start empty if that disk is missing. Back it up with `out/backup --from FOLDER --to NEW_FOLDER`, and never with cp.
- ADMIN_EMAIL and ADMIN_PASSWORD add an admin. Use an address that's yours, since its mail can reset the password. If no admin can sign in, a new address adds another.
- SMTP is the mail relay's HOST:PORT, and SMTP_LOGIN is user:password@HOST if it needs a login. MAIL_FROM is the sender's address, and SITE_URL is where a mail's links lead. Nobody can be invited without these.

Back the data up before you upgrade, since no earlier release can open what this one saves. If you're coming from a release that had no calendar, every date stays as it was until the calendar is changed. Those releases asked for loading and cooling to be counted in each kind's drying days, so take those out when you set a changeover.
