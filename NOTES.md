# Notes

## Rules that always hold
An admin counts as a kiln master here.

### Lots
1. No run holds more bundles than it has room for.
2. A lot joins a run only if it, every other lot in that run, and every lot in a later run will be ready by its date, going by the kiln's calendar. Moving to another run counts as joining it, and a lot only gets more bundles or a slower kind on the same terms. It's never given a sooner date that its run would miss.
3. Once a run has started, no lot joins it, leaves it or changes, even from an old screen.
4. A change to a lot is saved whole or not at all, and never costs the lot its number or its run. Until its run starts, a buyer can always cut it down to fewer bundles, even if it's late or its kind is closed.
5. No lot is mailed as dry if its recorded days in the kiln are fewer than its kind needs when the finish is recorded.

### Runs
6. Runs go through the kiln one at a time, from queued to drying to finished, and never back. Their recorded days never overlap, though one may start on the day that another finished, and are never after today, even when the time zone changes. A finish can only be corrected until the next start is recorded.
7. No run starts until the kiln master has confirmed each lot that's known to have joined it, had its kind or bundles changed, or been withdrawn or moved from it, on or after its start date. Those days go by the kiln's "today" at the time. Moving counts as joining, and a new kind, count, job or date doesn't. A lot that changed and then left is named for both, and so is one that left and came back. The question gives the latest day of each, and a lot's kind and bundles as it left. It only comes if nothing else stops the start, and it's confirmed as a whole.
8. A drying run is never planned shorter than its slowest lot needed when its start was recorded. A revision may come down to that, whatever the drying days are now, and is refused below it. A run that was drying before those days were kept has the length that it had then as its least.
9. A queued run with lots is always planned to start and be ready on working days, after its changeover, and never to be in the kiln during a shutdown. But the calendar never refuses or alters a recorded start, revision or finish.

### People
10. A buyer adds, changes, moves and withdraws only their own lots. All that the kiln master can do to someone else's is take it out of a queued run, with a reason.
11. Whose a lot is, its job, and why it was taken out are only for its buyer and the kiln master to read.
12. Only the kiln master sets drying days, the calendar and the time zone, and plans and records runs. They never make a queued or drying lot late, or later, without a warning that names it.
13. Nobody gets an account without an invitation, apart from an admin that the server's settings add. Nobody gets in by one whose last sender has since been disabled or demoted, unless it was sent before senders were kept.

## Other rules
### The calendar
- It has at least one working weekday, and at first all seven. Its changeover, for cooling and loading between runs, is 0 to 14 days, and at first 0. Every day counts toward that, working or not.
- A closure has a name of up to 60 characters that isn't blank, and a first and a last day, both included. Closures may overlap, or share a name. In a holiday nobody is here, but the kiln can keep drying. In a shutdown it must be empty.
- A new closure's last day is from today to the same date five years on, and not before its first. To change a closure, add another and remove it.
- A closure that has ended isn't listed, or drawn on the timeline. It's kept, since a start can be recorded afterward.
- A working day is a working weekday that's in no closure.
- "Today" is in the kiln's time zone, which is UTC until the kiln master sets it.

### The plan
- Boards dry every day, but a run is only ready on the first working day on or after its drying days are up. All its lots are ready together, and one that's ready on the day that it's needed is on time.
- A queued run starts on the first working day that isn't before today, its own earliest start or the end of the changeover, and from which no day up to and including its ready day is in a shutdown. The changeover counts from the ready day of the run before, or else from the last recorded finish. No later run jumps into the gap before a shutdown.
- An empty run shows the first working day on which it could start, and no later run starts before that. It takes no days, and no changeover follows it.
- A drying run is due when its drying days are up, whatever the calendar says. It's ready on the first working day on or after the later of its due date and today, even if it meets a shutdown. So an overdue run makes the queue slip, as does a queue that nobody starts.
- New drying days for a kind apply at once to its queued lots, but not to the run that's in the kiln. A kind can be closed to new lots, and no two have the same name.
- Each run has its own capacity, of 1 to 500 bundles, and its earliest start is within five years. Only an empty, queued run can be removed.

### Starts and finishes
- If a run's lots, or the question about them, have changed since the kiln master looked, they're asked to look again before it starts. That includes a lot whose kind or bundles were corrected, and one that left and came back on another day.
- The kiln master may start a run before its earliest start, or finish it before it's due. They're asked whether the boards are dry if the finish is before the due date. A drying run's dates can be revised.
- The last finish is corrected on History, to any day from that run's start to today.

### Changing a lot
- Until its run starts, a buyer may change a lot's kind, bundles, date and job, alone or in one save.
- A lot has 1 to 500 bundles. Its kind can become any that's offered, and its date can't become a sooner one that has passed. A lot whose kind has been closed may keep it, with fewer bundles or more.
- A save is judged as a whole, so a quicker kind can come with a sooner date, and a slower kind with a later one. A kind is slower if it has more drying days, even if the run gets no longer.
- By rule 2, a late lot closes its run and the queued runs before it, even to a lot, more bundles or a slower kind that would delay nobody. It doesn't stop a change to a kind that's no slower. They open again once the late lot is on time, or it moves or leaves.
- A lot that was taken out stays in its buyer's list, with its reason, until they pick another run or withdraw it. It can be corrected meanwhile, and needs no room. It leaves the kiln master's list once its date has passed.

### Screens and mail
- Everyone who is signed in sees the kinds of board, the calendar, every run, and each lot's kind, bundles and date. A visitor sees only the sign-in form, which says to ask the kiln master for an invitation.
- The loading list and a lot's page show the day on which it joined. A lot that joined before those days were kept shows none, until it moves.
- A run's card, its start form and its bar on the timeline give its drying days, without the days spent waiting for a working day. An overdue run's bar gives its days so far.
- An offer names the shutdown if the lot would put that run's start back until after one, even if the run refuses the lot.
- The start form names a shutdown that falls between the typed start and the ready day, even one that has ended. A drying run's card does too, counting from today.
- A buyer is only mailed about a lot when it's dried or comes out early, is taken out, or is made late, or later, by a change of the kiln master's. A lot that turns late just by days passing is marked on the screens.

### Invitations
- A kiln master invites and disables buyers. Whoever is invited chooses a password, by a mailed link.
- Demoting is any move to a lower role, even from admin to kiln master. It ends all of that person's open invitations, even those that they could still send.
- Someone whose invitation has ended leaves the list of people, and can be invited afresh.

### Searching the list of lots
- A search looks in the open tab, and ignores capitals and accents.
- "Lot 2" finds just that lot, and "Run 2" just that run's lots. A bare number finds that lot, and any whose job contains it.
- Otherwise a row has to show every word, in any order. "Lot 2", "Run 2" and "Needs a run" then each count as one word, and part of a number only matches in a job.
