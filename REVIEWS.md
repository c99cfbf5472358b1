# Reviews

## January 8, 2027, at 25f0095
**No bug found.**

### What I tried
- **Correcting a lot, on the page:** 0, 501, 2.5, blank and too many bundles. While the form was open: a change from another screen, a reload, a lost reply, the kind being closed, the lot being taken out and the run starting.
- **Repeats, in Chromium:** double clicks on Move, on a closure's Remove, and on a Save that brings a warning, and Enter held down on one. Each acted once, and no warning was skipped.
- **Two at once, on the built server:** 20 races of three corrections against a start. No run was overfilled, and none started with boards that the kiln master hadn't seen.
- **Size and restarts:** 60 runs and 3,155 lots, with a warning that named every lot, and a start of 500. The calls that I timed took 51 ms at most, and Chromium drew that schedule in 7 s. It was the same after a kill.
- **Mail:** a refused address and a deferred one didn't hold up a good one. Mail that was queued while the relay was down went out after a kill and a restart.
- **The rest:** a stranger's calls, a kiln master inviting existing accounts and an invited admin again, screens left open past midnight, long names, markup in a job, and the ticket's timeline at 1,280 and 390 pixels.

### For the owner to decide
The first five are as README.md or NOTES.md says, but could hurt someone. The dates are for a kiln that starts on Monday, March 1, with working days from Monday to Friday, a changeover of 2 days, pine at 7 days and oak at 28.

1. **Until a start is recorded, a buyer can shorten a run that's already shut.** Run 1 has 2 bundles of oak and 2 of pine, and its doors shut on March 2. On March 4 the oak's buyer changes it to 8 bundles of pine, and the kiln master then records the start as March 2. Nothing is asked, the start form says "8 × Pine, Joined Mar 1", and the run is ready on March 9, though oak needs until March 30. Withdrawing the oak gives March 9 too, and leaves no sign of it on the form. NOTES.md's open question only speaks of added bundles. Should a start ask about every lot that changed or left on or after its date?
2. **Revising a start to an earlier day asks nothing.** Oak joins run 1 on March 3, and the start is recorded as March 4. It's revised to March 2, due on March 30. That's accepted, though the oak either missed the doors or gets only 27 of its 28 days.
3. **One late lot closes its run and all before it, and nobody is mailed.** Runs 1 and 2 hold pine, and run 2's is needed on its ready day, March 17. Run 1 isn't started on March 1, so the next day that lot is a day late. Its buyer isn't told by mail, and a third bundle for the lot in run 1 is refused, though it would delay nobody.
4. **Closing a kind doesn't stop more of it.** After larch is closed, a lot of 1 bundle of larch can grow to 10 and fill its run. If the kiln master takes it out, its buyer can put it straight back.
5. **One buyer can book everything.** All 3,155 lots above were one buyer's.
6. **Renaming a kind renames its dried lots.** Once pine is renamed "Walnut", a finished lot of pine reads as walnut. That suits a typo, but nothing warns a kiln master who reuses an old kind for another wood.

### Small things on the screens
- At 390 pixels, a long closure name covers the lines of earlier closures. In the ticket's case 8, name the shutdown "Yearly service of the boiler and the fans". Easter's line and the trade fair's then run into that name, and go on below it.
- On the list of lots, "Run" sorts by status alone, so queued lots came in the order run 3, run 1, run 2.
- If a queued lot's date is before the timeline's first day, its diamond is drawn outside the chart, among the runs' names.

## January 8, 2027, a second review, at 9afeb03
**One bug found,** in the search on the list of lots. It changes no data. I looked where the review above didn't, and its cases still stand.

### The bug
**Searching the list of lots for a lot or a run, as its row names it, gives the wrong rows.** I saw this in scenes, and in Chromium on the built server.

On March 1, 2027, add lot 1 to run 1, and lots 2, 3 and 4 to run 2. Each is 1 bundle of pine with no job, needed by December 1. The kiln master takes lot 4 out, opens Lots, and types in Search:

| Typed | The right answer | What the page showed |
|-|-|-|
| Lot 2 | At least lot 2, whose row reads "Lot 2" | "No results" |
| Run 2 | At least lots 2 and 3, whose rows read "Run 2" | Only lot 4, which is in no run |
| Needs a run | Lot 4, whose row reads "Needs a run" | "No results" |

Mails, warnings and refusals all name a lot as "Lot 2", and its number is what's chalked on its bundles. So that's what a person looks for, and they're told that there's no such lot. The bare number is no way round it: "2" gave all four lots, and in a list of 30, "7" and "27" each gave all 30.

### What I tried
- **Offers against what then happened:** 2,260 random adds and moves, on 12 kilns with random weekdays, changeovers and closures. Every refusal, date and count of lots pushed back matched, and an offer named a shutdown just when its run's start was put back.
- **Upgrades:** data from four earlier releases, back to the first, opened with the same lots and dates. A lot's form that was left open across each upgrade said that it was out of date, and saved nothing. The release before the calendar refused data that had a closure, and lost none of it.
- **The data folder:** each file cut in half or removed, a link to the folder, and a second server on it. The server either had every lot or wouldn't start.
- **Accounts:** two admins demoting each other at once, 30 times, links for disabled and deleted invitations, a kiln master demoted or disabled with a screen open, another buyer repeating a save's key, and ADMIN_EMAIL set to a buyer's address.
- **Mail:** accented and quoted addresses, SITE_URL with a last slash, and mail that was queued before there were any settings. A deferred mail, which the last review didn't see arrive, came after 5 minutes.
- **The page:** half-typed dates, years of two and five digits, no weekdays, dragging the queue while a lot joins, a lot corrected during the question at a start, Back during a withdrawal, sorting and paging, a printed loading list of 44 lots, and browsers in five languages and time zones.
- **Size:** with 100 runs, 500 lots and 200 closures, the offers took 40 ms, and a lot's page under a second.

I couldn't try out/backup, since `stet deploy docker` needs a tool that this toolchain lacks.

### For the owner to decide
These break no rule, but could hurt someone. The kiln is the one in the review above.

1. **An admin who is disabled can get back in by an invitation that they sent earlier.** An admin invites a second address of their own as an admin, under any name, and is then disabled. The link still works, and the new account is an admin. Should disabling someone end their open invitations? Until then, look for invited admins at /people when one leaves.
2. **A finish on the wrong day can't be mended, and forces a wrong start on the next run.** Run 1 came out on March 8, and run 2's pine went in on March 10. On March 12 the kiln master records the finish, and leaves the form's date at today. Run 2's true start is then refused. Started on March 12, it's ready on March 19 and not 17, so a lot that's needed on March 17 shows as 2 days late. Should the last finish be revisable until the next run starts?
3. **A run that's broken off can only be recorded as dried.** Oak starts on March 1, and the kiln fails on March 3. The only way to free the kiln is to finish the run. The buyer is then mailed that the lot is dry, after 2 of its 28 days, and the lot can't go into another run under its number.
4. **A closure's first day can be any time in the past.** A holiday typed as March 26, 2026 to March 29, 2027 is saved with no question, unless it makes a lot late, and no run is planned to start before March 30.
