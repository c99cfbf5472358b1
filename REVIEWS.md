# Reviews

## January 8, 2027, at 25f0095
**No bug found.**

### What I tried
- **Correcting a lot, on the page:** 0, 501, 2.5, blank and too many bundles. While the form was open: a change from another screen, a reload, a lost reply, the kind being closed, the lot being taken out and the run starting.
- **Repeats, in Chromium:** double clicks on Move, on a closure's Remove, and on a Save that brings a warning, and Enter held down on one. Each acted once, and no warning was skipped.
- **Two at once, on the built server:** 20 races of three corrections against a start. No run was overfilled, and none started with boards that the kiln master hadn't seen.
- **Size and restarts:** 60 runs and 3,155 lots, with a warning that named every lot, and a start of 500. The calls that I timed took 51 ms at most, and Chromium drew that schedule in 7 s. It was the same after a kill.
- **Mail:** a refused address and a deferred one didn't hold up a good one. Mail that was queued while the relay was down went out after a kill and a restart.
- **The rest:** a stranger's calls, a kiln master inviting existing accounts and an invited admin again, screens left open past midnight, long names, markup in a job, and the ticket's timeline at 1,280 and 390 pixels.

### For the owner to decide
The first five are as README.md or NOTES.md says, but could hurt someone. The dates are for a kiln that starts on Monday, March 1, with working days from Monday to Friday, a changeover of 2 days, pine at 7 days and oak at 28.

1. **Until a start is recorded, a buyer can shorten a run that's already shut.** Run 1 has 2 bundles of oak and 2 of pine, and its doors shut on March 2. On March 4 the oak's buyer changes it to 8 bundles of pine, and the kiln master then records the start as March 2. Nothing is asked, the start form says "8 × Pine, Joined Mar 1", and the run is ready on March 9, though oak needs until March 30. Withdrawing the oak gives March 9 too, and leaves no sign of it on the form. NOTES.md's open question only speaks of added bundles. Should a start ask about every lot that changed or left on or after its date?
2. **Revising a start to an earlier day asks nothing.** Oak joins run 1 on March 3, and the start is recorded as March 4. It's revised to March 2, due on March 30. That's accepted, though the oak either missed the doors or gets only 27 of its 28 days.
3. **One late lot closes its run and all before it, and nobody is mailed.** Runs 1 and 2 hold pine, and run 2's is needed on its ready day, March 17. Run 1 isn't started on March 1, so the next day that lot is a day late. Its buyer isn't told by mail, and a third bundle for the lot in run 1 is refused, though it would delay nobody.
4. **Closing a kind doesn't stop more of it.** After larch is closed, a lot of 1 bundle of larch can grow to 10 and fill its run. If the kiln master takes it out, its buyer can put it straight back.
5. **One buyer can book everything.** All 3,155 lots above were one buyer's.
6. **Renaming a kind renames its dried lots.** Once pine is renamed "Walnut", a finished lot of pine reads as walnut. That suits a typo, but nothing warns a kiln master who reuses an old kind for another wood.

### Small things on the screens
- At 390 pixels, a long closure name covers the lines of earlier closures. In the ticket's case 8, name the shutdown "Yearly service of the boiler and the fans". Easter's line and the trade fair's then run into that name, and go on below it.
- On the list of lots, "Run" sorts by status alone, so queued lots came in the order run 3, run 1, run 2.
- If a queued lot's date is before the timeline's first day, its diamond is drawn outside the chart, among the runs' names.
