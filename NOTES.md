# Notes

## Open questions
None.

## Rules that always hold
1. No run holds more bundles than it has room for.
2. A lot joins a run only if it, every other lot in that run, and every lot in a later run will be ready by its date, going by the kiln's calendar. Moving to another run counts as joining it, and a lot only gets more bundles or a slower kind on the same terms.
3. Once a run has started, no lot joins it, leaves it or changes, even from an old screen.
4. A buyer adds, changes and withdraws only their own lots. Not even the kiln master changes the kind or bundles of someone else's.
5. Only the kiln master sets drying days, queues, starts and finishes runs, and corrects a finish.
6. Only one run is in the kiln at a time, and recorded runs never overlap. One may start on the day that another finished.
7. A run goes from queued to drying to finished, and never back. Its finish date can only be corrected until the next start is recorded.
8. A lot is never given a sooner date that its run would miss.
9. A lot's job, and why it was taken out, are only for its buyer and the kiln master to read. Only its buyer changes the job.
10. A drying run is never planned shorter than its slowest lot needed when its start was recorded. Any revision may come down to that, whatever the drying days are now. A run that was drying before those days were kept has the length that it had then as its least.
11. No run's recorded start or finish is after today, even when the time zone changes.
12. A lot keeps the day on which it joined its run, by the kiln's "today" at that time. Moving counts as joining, and changing its kind, bundles, job or date doesn't.
13. No run starts unless the kiln master has confirmed each lot that's known to have joined it, had its kind or bundles changed, or been withdrawn or moved from it, on or after its start date. A lot with no known day isn't asked about, and revising a start asks nothing.
14. Nobody gets an account without an invitation, apart from an admin that the server's settings add. Accounts that people once created for themselves stay.
15. A queued run with lots is always planned to start and be ready on working days, after its changeover, and never to be in the kiln during a shutdown.
16. Only the kiln master changes the calendar, and never makes a lot late, or later, by it without a warning.
17. The calendar never refuses or alters a recorded start, revision or finish.
18. A change to a lot is saved whole or not at all, and never costs the lot its number or its run.
19. Until its run starts, a buyer can always cut a lot down to fewer bundles, even if it's late or its kind is closed.
20. Nobody gets in by an invitation whose last sender has since been disabled or demoted, unless it was sent before senders were kept.
21. No lot is mailed as dry if its recorded days in the kiln are fewer than its kind needs when the finish is recorded.

### Who sees and does what
| Who | Sees | Does |
|-|-|-|
| A visitor | The sign-in form, which says to ask the kiln master for an invitation | Chooses a password, by a mailed link |
| A buyer | The kinds of board, the calendar, every run, and each lot's kind, bundles and date. They never see whose another lot is, or what job it's for | Adds, changes, moves and withdraws their own lots |
| The kiln master | All that, with each lot's buyer and job | What a buyer does. Sets drying days and the calendar, plans runs, records starts and finishes, corrects the last finish, takes lots out, and invites and disables buyers |
| An admin | The same | What the kiln master does, and gives out roles |

## Other rules
### The calendar
- It has at least one working weekday, and at first all seven. Its changeover, for cooling and loading between runs, is 0 to 14 days, and at first 0. Every day counts toward that, working or not.
- A closure has a name of up to 60 characters that isn't blank, and a first and a last day, both included. Closures may overlap, or share a name. In a holiday nobody is here, but the kiln can keep drying. In a shutdown it must be empty.
- A new closure's last day is from today to the same date five years on, and not before its first. To change a closure, add another and remove it.
- A closure that has ended isn't listed, or drawn on the timeline. It's kept, since a start can be recorded afterward.
- A working day is a working weekday that's in no closure.

### The plan
- A run lasts as long as its slowest lot needs, and all its lots are ready together. Boards dry every day, but a run is only ready on the first working day on or after its drying days are up.
- A queued run starts on the first working day that isn't before today, its own earliest start or the end of the changeover, and from which no day up to and including its ready day is in a shutdown. The changeover counts from the ready day of the run before, or else from the last recorded finish.
- Runs go in the queue's order, so no later run jumps into the gap before a shutdown.
- An empty run shows the first working day on which it could start, and no later run starts before that. It takes no days, and no changeover follows it.
- A drying run is due when its drying days are up, whatever the calendar says, and "Are the boards dry?" goes by that. It's ready on the first working day on or after the later of its due date and today, even if it meets a shutdown. So an overdue run makes the queue slip, as does a queue that nobody starts.
- A run's card, its start form and its bar on the timeline give its drying days, without the days spent waiting for a working day. An overdue run's bar gives its days so far.
- An offer names the shutdown if the lot would put that run's start back until after one, even if the run refuses the lot.
- The start form names a shutdown that falls between the typed start and the ready day, even one that has ended. A drying run's card does too, counting from today.

### Runs and lots
- A lot that's ready on the day that it's needed is on time.
- Rule 2 holds even where a lot is already late, as when a run overruns. So a late lot closes its run and the queued runs before it, even to a lot, more bundles or a slower kind that would delay nobody. They open again once the late lot is on time, as with a later date or a quicker kind, or it moves or leaves.
- The kiln master may make lots late, after a warning that names them.
- The loading list and a lot's page show everyone the day on which it joined. A lot that joined before those days were kept shows none, until it moves.
- Only the first run in the queue can start, and only if it has a lot. If its lots have changed since the kiln master looked, they're asked to look again. That includes a lot whose kind or bundles were corrected, and one that left and came back on another day.
- The question at a start only comes if nothing else stops it. It gives the day on which each lot joined, the latest on which it changed, and the latest on which it left, with its kind and bundles as it left. The kiln master confirms all that it names, or goes back and takes some out. If the question has changed meanwhile, they're asked to look again.
- A lot that changed and then left is named for both, and so is one that left and came back. One that the kiln master has taken out isn't named for joining or changing.
- The kiln master may start a run before its earliest start, or finish it before it's due. Either can be recorded afterward, but not ahead, and not so that two runs overlap. They're asked whether the boards are dry if the finish is before the due date. A drying run's dates can be revised.
- The last finish is corrected on History, to any day from that run's start to today. Only the buyers of queued lots that it makes late, or later, are mailed.
- A revision that would cut a drying run too short is refused, and not just warned of. Boards that dry sooner are recorded as an early finish.
- Each run has its own capacity, of 1 to 500 bundles, and its earliest start is within five years. Only an empty, queued run can be removed.
- There's no limit on what an invited buyer books.
- Until its run starts, a buyer may change a lot's kind, bundles, date and job, alone or in one save. Nobody is mailed.
- A lot has 1 to 500 bundles. Its kind can become any that's offered, and its date can't become a sooner one that has passed. A lot whose kind has been closed may keep it, with fewer bundles or more.
- A save is judged as a whole, so a quicker kind can come with a sooner date, and a slower kind with a later one. A kind is slower if it has more drying days, even if the run gets no longer. A late lot doesn't stop a change to a kind that's no slower.
- A lot that was taken out can be corrected too, and needs no room until its buyer picks a run. It stays out, with its reason.
- The kiln master may take any lot out of a queued run, with a reason that its buyer sees. It stays in its buyer's list until they pick another run or withdraw it. It leaves the kiln master's list once its date has passed.
- New drying days for a kind apply at once to its queued lots, but not to the run that's in the kiln. A kind can't be deleted, only closed to new lots, and no two have the same name.
- "Today" is in the kiln's time zone, which is UTC until the kiln master sets it. A new zone that makes a lot late needs a warning first, like the kiln master's other changes.
- A buyer is mailed when their lot is dried or comes out early, is taken out, or is made late by a change of the kiln master's. A lot that turns late just by days passing is marked on the screens, but no mail is sent.

### Invitations
- Demoting is any move to a lower role, even from admin to kiln master. It ends all of that person's open invitations, even those that they could still send.
- Someone whose invitation has ended leaves the list of people, and can be invited afresh.

### Searching the list of lots
- A search looks in the open tab, and ignores capitals and accents.
- "Lot 2" finds just that lot, and "Run 2" just that run's lots. A bare number finds that lot, and any whose job contains it.
- Otherwise a row has to show every word, in any order. "Lot 2", "Run 2" and "Needs a run" then each count as one word, and part of a number only matches in a job.
