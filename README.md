# Kiln Loads

Kiln Loads is a web app for planning a timber drying kiln that several buyers share. The *kiln master* says how many days each kind of board needs, keeps the calendar, queues *runs* of the kiln, and records when they start and finish. A *buyer* adds a *lot*, which is some bundles of one kind that they need by a certain day.

A run lasts as long as its slowest lot needs, so a slower lot pushes back the runs after it. The app shows which runs a lot can join without making anyone late, and when everything will be ready. [NOTES.md](NOTES.md) has the rules.

## Try it
Start the server in a fresh copy of this project:

    ADMIN_EMAIL=you@example.com ADMIN_PASSWORD=a-long-password stet run --watch

1. Open http://127.0.0.1:8081, and sign in with that address and password. You're an admin, who can do all that a kiln master or a buyer can.
2. Under **Drying days**, use **Add a kind** to add Pine with 7 days, and Oak with 28.
3. Under **Schedule**, use **Queue a run** twice, with room for 10 bundles each time.
4. Press **Add a lot**. Choose 2 bundles of Pine, needed three months from today, and press **Add to run 1**. Add another like it to run 2. Run 1 is now ready in 7 days, and run 2 in 14.
5. Describe a third lot in the same way, but of Oak. Run 1's offer says, "It adds 21 days to the run and pushes back 2 other lots. Every date is still met."
6. Press **Add to run 1**. Run 1 is now ready in 28 days, and run 2 has been pushed back to 35.

For real use, set the time zone and the calendar too, and invite each buyer under **People**, in the account menu. `stet run` prints the mail that it would send them. An admin gives out roles there, and admins can demote or disable each other.

To check a change, run `stet prove --thorough` and `stet test --thorough --scripts`. The tests need Node 22.15 or later, and Chromium.

## What's proved, and what's tested
A run has "started" once the kiln master has recorded that, which may be days after its doors were shut. A lot is "late" if it will be ready after the day that it's needed.

The rules marked † are proved for every call that saves, including any that's added later. The others are proved of the calls that the app has now.

### Lots
- † A lot only joins a run, moves to one, or gets more bundles or a slower kind, if no lot in that run or a later one will be late. It's never given a sooner date that its run would miss.
- † A run's load is the sum of its lots' bundles. No lot joins or leaves a started run, or changes while it's in one, though its kind can be renamed.
- A new lot is accepted exactly when it keeps those rules, its kind is offered, its date hasn't passed and its run has room. A move is accepted on the same terms, whatever the kind. Until its run starts, a buyer can always withdraw a lot, or cut it down if they change nothing else and their form is up to date.
- An added or changed lot has the kind, bundles and date that were sent, and no other lot changes. A change saves the job too, and keeps the lot's number, its run and any reason why it was taken out. Any new kind is one that's offered.
- Adding or moving a lot never makes another queued lot late that was on time. Changing one never makes any lot late, or later.

It's only tested that the other valid changes are accepted, and that a refused or interrupted one saves nothing. That a run's load fits its capacity is checked on every change.

### The plan
- Runs are planned in the queue's order, and each lasts as long as its slowest lot needs.
- A queued run starts and is ready on working days, with no shutdown in between. It starts on the first day that allows this, once the kiln is free, the changeover is over and its earliest day has come.
- A drying run is ready on the first working day that's neither before its due date nor before today.
- A change to the calendar, or a corrected finish, only makes a queued or drying lot late, or later, if it comes with the warning that says so. Each such call checks that before it saves.

The warnings about other changes are only tested. So are the calendar's limits, that it's saved as it was entered, and that it refuses no start or finish.

### Starts and finishes
- † Only one run dries at a time, and none goes back a stage. If no recorded runs overlap, no call makes any overlap. No recorded day is after today, even in a new time zone.
- † A drying run is never planned shorter than its slowest lot needed at its start, though it can be recorded as finishing early.
- † A finished run's start never changes. Its finish only does while no other run has been in the kiln since, and never to before that start.
- † The latest days on which a lot joined its run, changed its boards, or was withdrawn or moved from a run are kept. If such a day is on or after a start date, and the lot is in that run or left it in those ways, the run only starts once the lot is marked as confirmed.
- Only the first queued run starts, never empty, and it's due when its slowest lot is dry. It only marks lots as confirmed if the start comes with the question about just those lots.
- A corrected finish is saved as it was typed, and changes no other run's record.
- † A lot is only mailed as dry if its recorded days are at least what its kind then needs, and as out early if they're fewer.

It's only tested that a start is stopped if its lots have changed since the kiln master looked, that a valid correction is accepted, and that each lot gets its mail. The other limits on these days are only tested too.

### People
- † Buyers add, change, move and withdraw only their own lots. The kiln master can only take someone else's out of its run, and give a reason.
- † Only a kiln master or an admin plans and records runs, or sets drying days, the calendar, the time zone or someone else's name. No kind is deleted.
- A lot's job, and why it was taken out, can only be read by its buyer, kiln masters and admins. They make no difference to what anyone else gets when they look up runs, lots or offers.

The compiler checks that no code makes an account, apart from the admin that the settings add and those whom a kiln master or an admin invites. It goes by the ways that Stet's library has today, so look at src/main.stet after upgrading Stet. Every change is checked to leave no invitation open whose sender has been disabled or demoted. It's only tested that an invitation is saved with its sender, that an ended one's link stops working, that no reply gives away whose a lot is, and that no reply to a save gives away its job or reason.

### Everything else
The screens, the search, the wording of messages and mail, time zones, signing in and opening old data are only tested. The tests break each of the store's rules on purpose, and include old screens, races, lost replies and crashes. They also play random seasons against a plain model.

The proofs take as right the definitions in src/forecast.stet and the first half of src/workdays.stet, so read those against NOTES.md. They also trust `State.today`, `Gap.of`, `Stage.recorded_on`, the roles' ranks, Stet's store, its word for who is calling, and that the clock never goes back a day. They don't cover a call that panics, which saves nothing. Older data is only checked for three things: that loads add up, that each lot's job is its buyer's, and that at most one run is drying.

## Limits
- Until a start is recorded, buyers can change or withdraw lots that are already in the kiln. The kiln master is asked about those, and about any that joined, but confirming starts the run as it's listed. Nothing checks that they then revise its due day. A run that every lot has left can't be started at all.
- That question doesn't say what a changed lot was before. It leaves out a lot that the kiln master took out, and anything from before those days were kept. No hour is kept, so all of the start date counts. Revising a start asks nothing.
- The mail about a finish goes by the recorded days, and can't know whether the boards are dry. Correcting the finish doesn't mail that run's buyers again. A lot that came out early is still listed under "Dried", and wet boards have to be booked as a new lot.
- Disabling or demoting someone only ends the open invitations that they were the last to send. Accounts that have accepted stay, and so do roles that they gave, and invitations from before senders were kept. So look through People when an admin leaves.
- Renaming a kind renames its dried lots too, so don't reuse an old kind for another wood.
- A closure's first day can be any time in the past, so a mistyped year is saved with no question unless it makes a lot late.
- One buyer can book all of the room.
- On a phone's timeline, a long closure name covers the lines of earlier closures.
- If a queued lot's date is before the timeline's first day, its diamond is drawn outside the chart, among the runs' names.
- On the list of lots, "Run" sorts by status alone, and not by the run's number.

## Where things are
| Files | What they have |
|-|-|
| src/schedule.stet, workdays.stet, timetable.stet | Run lengths, dates and whether a lot fits; working days; and the queue that's built from the saved rows |
| src/records.stet, state.stet, rules/, access.stet | What's saved, how it may change, and who may see it |
| src/lots.stet, kinds.stet, calendar.stet, planning.stet, time_zone.stet | What people do to lots, the settings and the queue |
| src/recording.stet, start_question.stet, finishes.stet | Starts, the question at a start, and finishes |
| src/delays.stet, lot_mail.stet | The warning that lots would be late, and the mail to buyers |
| src/people.stet, account.stet, reset.stet, roles.stet | Invitations, signing in, passwords and roles |
| src/board.stet, offers.stet | What the screens read |
| src/forecast.stet, mirror.stet, lot_edits.stet, privacy.stet | Definitions and proofs, which never run |
| src/*.tests | The tests, by subject, with what they share in helpers.tests |
| site/src/ | The page, which starts in app.stet |

The page uses Stet's own parts, with these exceptions. A run's card lists its few lots as links, since a data table would crowd it. The kind of board is a plain select and not a combobox, since a workshop has few kinds. The weekdays are checkboxes and not a MultiSelect, so that the whole week shows. site/src/lot_search.stet replaces the data table's search, which would find a "2" in every date. The timeline and the kiln are drawn by hand, as there's no part for charts.

## Putting it online
Stet's pages are experimental, and `stet doc KNOWN.pages` lists their known bugs.

For a hosting service, run `stet release --verify --target x86_64-linux-gnu` and then `stet deploy docker`, which adds a Dockerfile and out/backup. Ship everything in out/, and give it these settings. `stet doc DEPLOY BACKUPS` has the rest.
- HOST=0.0.0.0 serves other machines, and PORT is 8080 by default. HOSTS lists the names that people call it by, separated by commas, such as notes.example.com or a router's nas.lan or nas.fritz.box. The server refuses any other, apart from an address or a local name such as localhost.
- STET_BEHIND_PROXY=https says that a proxy in front of it handles TLS. With no proxy, as on a local network, set it to `none`. Passwords and cookies then travel unencrypted.
- DATA is the folder that it saves in, which has to be on a disk that lasts. After the first start, set DATA_THERE=1, so that it won't start empty if that disk is missing. Back it up with `out/backup --from FOLDER --to NEW_FOLDER`, and never with cp.
- ADMIN_EMAIL and ADMIN_PASSWORD add an admin. Use an address that's yours, since its mail can reset the password. If no admin can sign in, a new address adds another.
- SMTP is the mail relay's HOST:PORT, and SMTP_LOGIN is user:password@HOST if it needs a login. MAIL_FROM is the sender's address, and SITE_URL is where a mail's links lead. Nobody can be invited without these.

Back the data up before you upgrade, since no earlier release can open what this one saves. If you're coming from a release that had no calendar, every date stays as it was until the calendar is changed. Those releases asked for loading and cooling to be counted in each kind's drying days, so take those out when you set a changeover.
