# Notes

## Open questions about the spec
None.

## Rules that must always hold
1. A late report of earlier viewing never replaces my newer resume point, and a late stop never replaces my newer one on another device.
2. Seconds that I skipped never count as watched, whatever I mark. (Lost reports can hide a skip, as below.)
3. Seconds that I watched twice count once, whether or not their reports were lost.
4. A title that I removed stays gone until I play it again. (Lost reports can make playing on look like a press of play, as below.)
5. My history comes out the same however late, how often or in what order my marks and other reports arrive.
6. My stops and finished episodes are saved ahead of routine progress, and the store never gets more writes than it allows. (A full backlog pauses the feeds, and so can hold a stop up.)
7. Nothing that I watched is dropped without a word, and a crash never damages what was saved.
8. A look at the ending never finishes an episode of which I've watched under three quarters.
9. An episode that I marked unwatched stays unwatched until I view it again or mark it watched, whatever old reports turn up.
10. A late mark never undoes viewing that's newer than it.
11. Lost reports cost me none of my viewing, if those on either side kept pace with the clock.

## Other rules
- The store is a folder with a file for each viewer and title. Its throttle is a number of writes per second that the operator gives.
- Two consecutive reports show steady viewing if the position kept pace with the clock to within half a second, and went no more than twice as far as there was time for.
- Nothing counts as watched between two reports whose positions show a seek or a stall, between reports of different sessions, or before a session's lowest-numbered report.
- The reports on either side of a gap in a session's numbers are judged like consecutive ones, with the same leeway however long the gap is. If they show steady viewing, the stretch between them is watched like any other of that session, and a report that finishes an episode by it is urgent.
- So a gap can hide a skip. If I pause for a minute and then skip a minute, and every report of that is lost, that minute counts until a report arrives that shows the skip.
- A report that arrives in a gap splits it, and each side is judged afresh. So it can take back some or all of the gap's stretch, and leave an episode unfinished again (rules 2, 5 and 8). That alone doesn't make it urgent.
- A gap's stretch isn't viewing in the rules below or in rules 9 and 10, so it gives no resume point or `viewed_at`, and doesn't get its session past an unwatched mark. A session that has only gaps after the mark is forgotten with them, even if they're steady.
- Viewing is shown by a session's first report if it's playing, or by two consecutive reports between which a playing player moved.
- A session's place is the position of its highest-numbered report that shows viewing or is a stop, even if the report before that stop is missing or paused. So a seek during a pause counts once playing goes on or stops.
- A session's time comes from its viewing alone. So a device that's left paused or frozen, or that sends its stop hours later, doesn't undo viewing elsewhere or change `viewed_at`.
- A session that has shown no viewing has no resume point. If its viewing arrives later, its stop counts then.
- A report is urgent if it changes the card to `caught_up` or to `next`, from anything but `next` with the same episode.
- A late report is urgent if it makes a stop the title's resume point, or is the one just before a stop.
- Between sessions, the devices' clocks say which viewing is newer. The order of arrival says nothing.
- Within a session, the numbers say which viewing is newer. A session whose clock was set back keeps the latest time that it showed.
- Viewing that goes on from an instant is newer than viewing that ended then. Any other tie is settled by the ids of the devices and sessions. A removal wins a tie with pressing play.
- "Play it again" means a press of play after the removal. A `playing` report is one, at its own time, unless the nearest lower-numbered report of its session that has arrived is also `playing`. When a missing report turns up, that's judged afresh, so a title can go again. Its going and its coming back are both urgent.
- A session is of one episode. If a device keeps a session's id for another episode, those reports are a session of their own, and the first to be `playing` is a press of play.
- Removing a title keeps what was watched of it.
- The first report with a given device, session and number in an episode stands. Any other is a repeat, whatever it says.
- A report is refused if it's dated over five minutes ahead of the worker's clock, names what isn't in the catalog, or has a position over 1,000 ms past the episode's end. So is a line of over 1 MiB, and the whole of a mark that lists no episode, or is neither `watched` nor `unwatched`. Blank lines are skipped.
- An episode is finished once three quarters of what comes before `credits_ms` has been watched, and some report of it has a position in its credits. Either may come first, and that report may be in any session and state, though a repeat doesn't count. It's also finished while a watched mark stands, even during a rewatch.
- The next episode comes up when the resume point is in a finished episode's credits. It starts where it was last left, or at 0 if that was in its credits or it was marked watched at or after its last viewing.
- A mark is urgent. It's a repeat if each of its episodes already has a mark of the same kind that's at least as late. Marks have no bearing on whether a title is removed, so a press of play brings one back even in a session that doesn't count.
- Once an episode has an unwatched mark, only its sessions with viewing later than the latest such mark count, each as a whole. The others give no stretches, no position in the credits and no resume point, even if a watched mark follows. The episode and the title resume at the newest session that counts.
- A mark wins a tie with viewing, even with a session that starts at that instant.
- A new report of a session that doesn't count is still saved, since that session may go on. Its stop is urgent like any other.
- A watched mark stands unless its episode has an unwatched mark that's at least as late. It adds no stretches, and moves no resume point. Only marks that stand affect the card.
- If the resume point's episode, or the one that would come next, was marked watched at or after the title's `viewed_at`, the card has the first later episode that's unfinished, or is `caught_up`.
- With no resume point, the card has the episode after the furthest one that's marked watched, or is `caught_up`. Its `viewed_at` is that one's latest watched mark. Marks of episodes that have left the catalog are passed over.
- A worker reads the catalog once, at its start. A title is left off the list while its current episode is missing from the catalog.
- Writes start evenly spaced. A worker waits for one such space before its first write, so that runs which follow each other keep to the rate too.
- Urgent changes are saved in the order that they became urgent, except that one whose history is being written joins the line when that write ends. Routine ones wait for as long as there are urgent ones.
- A failed save is tried again after 1 s, doubling up to 30 s, and others go ahead meanwhile. Once the feeds have ended, it's given up if it has failed five times in a row.
- When a full backlog makes a report wait, standard error says that the feeds are paused, and gives `--max-waiting` and its value. That's repeated once a minute while reports have to wait, and never sooner, even for a new pause or another feed. It doesn't change the exit code.
- If a full backlog pauses the feeds for an hour on end, the worker stops.
- Reports about a history that's damaged or can't be read are refused, and its file is left alone.
- A history that an earlier build saved keeps its resume points and finished episodes, but may not gain from a stop or a position in the credits that it took in then. Sending those again doesn't help, since they're repeats. An earlier build can't read a history that this one has saved.
- All that an episode had in a history from before marks is kept or forgotten together, by its latest viewing then. If one of those sessions goes on after an unwatched mark, what it had watched before the upgrade doesn't come back.
- The gaps that a saved history already has count as soon as it's opened. Each is kept or forgotten with its own session, even in a history from before marks.
- Only one worker may use a store at a time. `list` and `show` can run beside it, and see only what has been saved.
- Saving never waits for standard output. If that's closed, or falls 100,000 lines behind, no later save is printed. Otherwise the worker waits for its lines to be read before it ends, though not past a signal's grace period.
- Standard error has to be read. If it's a pipe that's open but isn't being read, the whole worker waits once the pipe is full.
