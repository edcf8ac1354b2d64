# Notes

## Open questions about the spec
None.

## Rules that must always hold
1. A late report of earlier viewing never replaces my newer resume point, and a late stop never replaces my newer one on another device.
2. Seconds that I skipped never count as watched, whatever I mark. (Lost reports can hide a skip, as README.md says.)
3. Seconds that I watched twice count once, whether or not their reports were lost.
4. A title that I removed stays gone until I play it again. (Lost reports can make playing on look like a press of play, as README.md says.)
5. My history comes out the same however late, how often or in what order my marks and other reports arrive.
6. My stops and finished episodes are saved ahead of routine progress, and the store never gets more writes than it allows. (A full backlog pauses the feeds, and so can hold a stop up.)
7. Nothing that I watched is dropped without a word, and a crash never damages what was saved.
8. A look at the ending never finishes an episode of which I've watched under three quarters.
9. An episode that I marked unwatched stays unwatched until I view it again or mark it watched, whatever old reports turn up.
10. A late mark never undoes viewing that's newer than it.
11. Lost reports cost me none of my viewing, if those on either side kept pace with the clock.

## Other rules
- **Repeats.** The first report with a given device, session and number in an episode stands, and any other is a repeat, whatever it says. A mark is a repeat if each of its episodes has one of that kind that's at least as late.
- **Refusals.** A report is refused if it names what isn't in the catalog, which a worker reads once, at its start. So is a line of over 1 MiB, and the whole of a mark that lists no episode or is wrong in any part. Blank lines are skipped. A damaged history's file is left alone.
- **Gaps.** A gap has the same leeway however long it is. Nothing is watched between two sessions, or before a session's lowest-numbered report. A gap's stretch is kept or forgotten with its session, and isn't viewing in rules 9 and 10.
- **A session's time,** and so `viewed_at`, is that of its latest viewing, even if its clock was then set back. So a device that's left paused or frozen, or that sends its stop hours later, undoes no viewing elsewhere. A session with no viewing has no resume point, and its stop counts once some arrives.
- **Ties.** Viewing that goes on from an instant is newer than viewing that ended then, and any other tie between sessions is settled by their devices' and their own ids. A removal wins a tie with a press of play. A mark wins one with viewing, even with a session that starts at that instant.
- **Sessions that don't count** give no stretches, no position in the credits and no resume point, even if a watched mark follows. Their new reports are still saved and ranked, and their presses of play still bring a title back.
- **Watched marks** move no resume point, and finish an episode even during a rewatch. Only one that stands, and is no older than the title's `viewed_at`, moves the card on from a resume point, so a series can be watched again. With no resume point, the card has the episode after the furthest marked one that's in the catalog, and `viewed_at` is that one's latest watched mark.
- **The next episode** starts where it was last left. It starts at 0 if it wasn't begun, was left in its credits, or was marked watched at or after its last viewing.
- **Removing** a title keeps what was watched of it.
- **Urgent** changes are stops, removals, marks, finishing an episode (by a gap too), and a title's going or coming back. So is a report that makes a stop the title's resume point, is the one just before a stop, or changes the card to `caught_up` or `next` from anything but `next` with the same episode. The rest are routine, even one that takes back a gap's stretch.
- **Writes** start evenly spaced, and a worker waits for one such space before its first. Urgent changes go in the order that they became urgent, except that one whose history is being written joins the line when that write ends. Routine ones wait for as long as there are urgent ones.
- **A failed save** is tried again after 1 s, doubling up to 30 s, and others go ahead meanwhile. Once the feeds have ended, it's given up if it has failed five times in a row.
- **A full backlog** is reported when it first makes a report wait, with `--max-waiting` and its value. That's repeated once a minute while reports have to wait, and never sooner, and it doesn't change the exit code. If the feeds are paused for an hour on end, the worker stops.
- **The store** has a file for each viewer and title. `list` and `show` can run beside a worker, and see only what has been saved.
- **Standard output** never holds up saving. If it's closed, or falls 100,000 lines behind, no later save is printed. Otherwise the worker waits for its lines to be read before it ends, though not past a signal's grace period.
