# Kiln Loads

A planner for a shared timber drying kiln. The kiln master sets drying days, queues runs, and records when they start and finish. A buyer describes a lot, sees which runs it can join and how far it would push the others back, and picks one. [NOTES.md](NOTES.md) has the rules, and the questions that the brief left open.

    ADMIN_EMAIL=you@example.com ADMIN_PASSWORD=a-long-password stet run --watch

Open http://127.0.0.1:8081 and sign in with those. Set the time zone, add some kinds of board, and queue a run. Buyers create their own accounts, and `stet run` prints the mail that it would send them. An admin can do all that a kiln master can, and gives that role at /people. Admins can demote or disable each other.

To check a change, run `stet prove --thorough` and `stet test --thorough --scripts`. The tests need Node 22.15 or later, and Chromium.

## What's proved, and what's tested
**Proved for every mutation** (src/state.stet), and checked again on every change:
- A run's load is the sum of its lots' bundles. That the load fits the run is checked whenever one is saved.
- No lot joins or leaves a started run, and none in it changes its kind, bundles or date.
- Buyers add, move, redate and withdraw only their own lots. The kiln master can take someone else's out of a queued run, but can't move or delete it, or change its boards or date.
- Only a kiln master or an admin changes drying days, or plans and records runs.
- A run never goes back from drying to queued, or from finished to drying.

**Proved of the scheduling** (src/schedule.stet), for any queue that it's given:
- A run is as long as its slowest lot. No two queued runs overlap, and none starts before its earliest day or before the kiln is free.
- A lot is said to fit exactly when there's room, and it and every lot in that run and later ones would meet their dates.
- A lot that fits never makes a queued lot late that was on time.

Building that queue from the saved rows, and acting on the answer, are only tested. So the rule about dates is also **checked on every change**, by separate code in src/rules.stet. That only one run is drying, and that no buyer renames another's job, are checked on every change too.

A lot's job can only be read through one function, which is proved to give it to nobody but the job's recorded owner, a kiln master or an admin. That no other reply gives away a lot's buyer or job is tested.

**Only tested:** the screens and their figures, the kiln master's warnings, the order and dates of starts and finishes, time zones, mail and accounts. The tests include old screens, races, lost replies, crashes, and random seasons at the kiln.

## Where things are
| | |
|-|-|
| src/schedule.stet | The heart of it: run lengths, dates, and whether a lot fits |
| src/records.stet, state.stet, rules.stet, access.stet | What's saved, how it may change, and who may see it |
| src/kinds.stet, planning.stet, recording.stet, lots.stet | What people do |
| src/board.stet, offers.stet | What the screens read |
| site/src/ | The page, which starts in app.stet |

The page uses Stet's look, data tables, sortable list, dialogs, menus, tabs, toasts, tooltips and combobox. Two parts were left where they might have fitted. A run's card lists its few lots as links, since a data table's header and sorting on every card would crowd it. The kind of board is a plain select and not a combobox, since a workshop has few kinds. The timeline and the kiln are drawn by hand, as there's no part for charts.

## Putting it online
Stet's pages are experimental, and `stet doc KNOWN.pages` lists their known bugs.

For a hosting service, run `stet release --verify --target x86_64-linux-gnu` and then `stet deploy docker`, which adds a Dockerfile and out/backup. Ship everything in out/, and give it these settings. `stet doc DEPLOY BACKUPS` has the rest.
- HOST=0.0.0.0 serves other machines, and PORT is 8080 by default. HOSTS lists the names that people call it by, separated by commas, such as notes.example.com or a router's nas.lan or nas.fritz.box. The server refuses any other, apart from an address or a local name such as localhost.
- STET_BEHIND_PROXY=https says that a proxy in front of it handles TLS. With no proxy, as on a local network, set it to `none`. Passwords and cookies then travel unencrypted.
- DATA is the folder that it saves in, which has to be on a disk that lasts. After the first start, set DATA_THERE=1, so that it won't start empty if that disk is missing. Back it up with `out/backup --from FOLDER --to NEW_FOLDER`, and never with cp.
- ADMIN_EMAIL and ADMIN_PASSWORD add an admin. Use an address that's yours, since its mail can reset the password. If no admin can sign in, a new address adds another.
- SMTP is the mail relay's HOST:PORT, and SMTP_LOGIN is user:password@HOST if it needs a login. MAIL_FROM is the sender's address, and SITE_URL is where a mail's links lead.
