# Continue Watching Keeper

`keeper` folds playback reports from a household's devices into watched stretches and resume points. It reads many feeds at once while it writes to a throttled store. All the reports about one viewer and title that come in between two writes are combined, and stops, finished episodes, removals and marks go ahead of routine progress.

## Try it
In demo/, Ann finishes an episode on her television and removes a film. Her phone's reports of both arrive three days late.

    stet build
    tmp/main run demo/tv.jsonl demo/phone.jsonl --catalog demo/catalog.json --store tmp/store
    tmp/main list ann --catalog demo/catalog.json --store tmp/store
    tmp/main show ann harbor --catalog demo/catalog.json --store tmp/store

`run` prints a line for each write, once it's on the disk. `list` prints her Continue Watching list, most recent first, and `show` what she has watched of each episode:

    {"title":"harbor","card":{"status":"next","episode":"s1e2","position_ms":0},"viewed_at":"2026-03-04T20:12:35.000Z"}
    {"episode":"s1e1","finished":true,"position_ms":1450000,"watched_ms":1350000,"stretches":[{"from":0,"to":900000},{"from":1000000,"to":1450000}]}

A card's status is `resume` or `next`, or for a title that's off the list, `caught_up`, `removed` or `no_place`.

## Reports
A feed is a file, a named pipe or standard input, with one report on each line:

    {"type":"playback","viewer":"ann","title":"harbor","episode":"s1e1","device":"tv","session":"a1","seq":1,"at":"2026-03-04T20:05:00Z","position_ms":900000,"state":"playing"}
    {"type":"remove","viewer":"ann","title":"dunes","at":"2026-03-04T20:13:00Z"}
    {"type":"mark","viewer":"ann","title":"harbor","episodes":["s1e1","s1e2"],"as":"watched","at":"2026-03-05T09:00:00Z"}

- A device gives each playback a new `session`, and numbers its reports from 0 in `seq`.
- `at` is the device's time, and `state` is `playing`, `paused` or `stopped`. `speed_percent` may be 1 to 1600, and is 100 if it's left out.
- An id is 1 to 200 ASCII letters, digits, `-`, `_` or `.`, and doesn't start with `.`.

The catalog lists each title's episodes in order, as in demo/catalog.json. A film is a title with one episode.

A position is **in the credits** from `credits_ms`, or from 5,000 ms before `length_ms` if that's sooner. That goes for finishing an episode, moving on from it, and where it starts when it comes next. The three quarters that have to be watched are of what comes before `credits_ms`. A position up to 1,000 ms past `length_ms` is taken to be `length_ms`, and one that's further is refused.

Histories that earlier builds saved are judged by those five seconds too, at once and with nothing sent again. A stop that they refused for being just past the end isn't in them, and counts once it's sent again.

## Lost reports
Where a session's numbers have a gap, the reports on either side are judged like two consecutive ones. If the earlier is `playing`, and the position kept pace with the clock to within half a second, the stretch between them is watched, however long the gap is.

- That stretch gives no resume point and no `viewed_at`. An unwatched mark keeps or forgets it with its session.
- If a missing report turns up after all, each side of it is judged afresh. One that shows a seek, a stall or a pause takes that side back, which can leave an episode unfinished again.
- The gaps in histories that earlier builds saved count too, at once and with nothing sent again.

## Removals
A removed title stays gone until a press of play that's later than the removal. A `playing` report is a **press of play**, at its own time, unless the nearest lower-numbered report of its session that has arrived is also `playing`.

- When a missing report turns up, the presses are judged afresh. So a title can go again, which is urgent, like its coming back.
- Histories that earlier builds saved are judged this way too, at once and with nothing sent again. So a title that they kept gone for a lost report comes back.

## Marks
A viewer puts their history right by marking one or more episodes as `watched` or `unwatched`. Marks go by `at`, and not by when they arrive.

- **Unwatched** forgets the episode's sessions that have no viewing later than the mark. The episode and the title resume at the newest session that's left.
- **Watched** finishes the episode, unless it has an unwatched mark that's at least as late. It adds no stretches, and `show` has `"marked":true` for it.
- A viewer who has marked their current or next episode watched since they last viewed the title gets the first later one that's unfinished. An older mark skips nothing, so a series can be watched again.
- With watched marks and no resume point, they get the episode after the furthest marked one.

## Running a worker
| Option of `run` | Default | Meaning |
|-|-|-|
| `--writes-per-second` | 10 | the store's throttle |
| `--max-waiting` | 100000 | how many histories may be unsaved before the feeds are paused, and how many saved ones may be kept for repeats |
| `--grace` | 30s | how long it goes on saving after SIGINT, SIGTERM or SIGHUP |

**Set `--max-waiting` above the number of histories that may be changing at once.** A stop can only go ahead once it has been read. While the backlog is full, every feed is paused, so a stop waits there behind routine progress. If reports keep coming faster than the store makes room, that wait keeps growing. A short history takes about 1 KB of memory. Standard error says when a report first has to wait, and again once a minute for as long as they do:

    keeper: the feeds are paused, because the backlog is full (--max-waiting 100000)

Every feed is open at once, so keep their number well under `ulimit -n`. A session is slow if it has tens of thousands of gaps in its numbers, and so is an unwatched mark that keeps that many stretches, or opening an earlier build's history that has them. Taking back a gap's stretch looks at each of the episode's sessions. A saved history grows by some 500 bytes with each session, and by some 260 more with each gap. So it takes 12 KB a session if episodes are 25 minutes long, with a report every 5 s and one in seven lost.

It ends when every feed has ended and everything is saved and printed. A signal stops the feeds and begins the grace period. A later SIGINT or SIGTERM ends that, but a SIGHUP neither ends nor lengthens it, so closing the terminal is like one `kill -HUP`. A kill loses what was still waiting, so send the recent reports again afterward.

Repeats cause no write, and take about as long as new reports. For that, the worker keeps in memory as many saved histories as have their repeats mixed together, up to `--max-waiting` of them besides the unsaved ones. If more than that are mixed, each repeat may have to read its history's file.

The exit code is 1 if a line was refused, a feed or a history couldn't be read, or something wasn't saved or printed, and standard error says what. It's 2 if the command couldn't start. After a clean stop, it ends by the signal that it got.

## Limits
- The store is a folder, which one worker uses at a time. Stop the worker before you restore or delete a history, or it may take reports that the old file had for repeats.
- Devices don't report each seek. So a skip counts as watched if buffering cancels it out between the same two reports, such as 10 s of each. So does a skip of up to half a second. A gap can hide a much longer one: a minute's pause and a minute's skip count as watched if all their reports are lost.
- Nor do they report each press of play, which is dated by the next report. So a press just before a removal can bring the title back.
- A television that plays on brings a removed title back while all its reports from before the removal are missing. It also does if the last of those to have arrived is a pause, and otherwise it doesn't.
- A new session brings a removed title back, even if the television starts it by itself for the next episode. Each episode's reports are a session of their own, whatever its id.
- If every report of a pause is lost, and the one before them is `playing`, going on from that pause isn't a press of play. So a removed title stays gone.
- The devices' clocks say which viewing is newer. Two that differ by a minute can have their order wrong within that minute, and so can a removal and a press of play, or a mark and viewing.
- A session counts whole or not at all. So one that goes on viewing after an unwatched mark keeps what it watched before, even on a television that was left playing. A stop alone isn't viewing, and nor is a gap. So a session is forgotten if all that it has after the mark is gaps, even steady ones.
- In a history that was saved before there were marks, all that an episode had is kept or forgotten together, by its latest viewing then. Its gaps go with their own sessions.
- Standard error has to be read. If it's a pipe that fills up, the whole worker waits.
- Histories that earlier builds saved still open, but may not gain from the stops and the positions in the credits that they took in then. An earlier build can't read what this one saves.

## What's proved
The proofs cover calls that return. They don't rule out a panic. They go by what the reports show, so three terms have a narrow meaning here:
- Two reports **kept pace** if the earlier is `playing`, and the position went forward with the clock, to within half a second, and no more than twice as far as there was time for.
- **Viewing** is a session's report 0 if it's `playing`, or two consecutive reports between which a playing player moved. A gap isn't viewing, and nor is a stop alone.
- A **press of play** is as under Removals. With reports missing, it may be one that the viewer never made.

**A history, after any run of reports** (src/replay.stet). These start from an empty history that stays in memory. They assume that no two different reports have the same number in the same session and episode. If two do, the first to arrive stands.
- What's watched, what's finished, the resume points, the watched marks that stand and whether the title is removed come out the same, however late, how often or in what order the marks and other reports arrive.
- A session counts exactly when it has viewing later than each of its episode's unwatched marks. The others give no stretches, no position in the credits and no resume point.
- An episode that's marked unwatched has none of those until it has later viewing, and no watched mark that stands unless that's later too.
- What's watched is exactly what lies between two reports that kept pace, in a session that counts. They may be consecutive, or on either side of a gap. So lost reports cost such a session nothing, if those on either side kept pace.
- Skipped seconds don't count as watched, as far as the reports show the skip. One still counts if a stall or an unreported pause cancels it out. So do skips of up to half a second between each two reports, which can be half of what's watched if a player reports twice a second.
- No gap covers up a skip that two consecutive reports show. That's proved for an episode with one session, which never went back over what it skipped.
- If two consecutive reports kept pace, and end later than their episode's unwatched marks, their stretch stays watched and the title's resume point is no older than they are. That isn't so for a gap.
- The title resumes in the session with the latest viewing, of those that count, and has the time of that viewing. Its position is that of the session's highest-numbered report that shows viewing or is a stop, even if the device's clock was set back or the report before the stop is missing. Each episode's resume point is chosen in the same way.
- An episode is finished exactly when it has a watched mark that stands, or when three quarters of what comes before `credits_ms` is watched and some report of a session that counts has a position in its credits.
- A report that makes a stop the title's resume point is ranked as urgent.
- A title is gone exactly when it has a removal that no press of play came after.
- Whichever reports are lost, a title is back if a session has a `playing` report, and all of that session's reports that arrived are later than every removal.

**Any history, and any report that's applied to it.**
- Only an unwatched mark that's at least as late replaces a title's resume point by one with an earlier time, or by none. A late playback report leaves it as it was, unless it links up with a newer report of its own session, or moves it on within the session that it's already in.
- A playback report replaces another device's resume point only if it shows viewing that's at least as new, however late a stop is dated.
- Two sessions are never taken for one, whether they're on the same device or not.
- An episode's watched time counts each millisecond once, whether or not a gap gave it.
- A mark is a repeat exactly when each of its episodes has one of that kind that's at least as late. It never changes whether the title is removed.
- Without a watched mark that stands, no episode is finished with under three quarters of what comes before `credits_ms` watched.
- A viewer with a resume point is moved on exactly when it's in a finished episode's credits or they've marked that episode watched since, unless they removed the title. They get the catalog's next episode, or the first later one that's unfinished if they've marked either of the two since. They're caught up only if there's no such episode.
- One with watched marks and no resume point gets the episode after the furthest marked one, as of that one's mark, or is caught up.
- A next episode starts from where they left it, or from 0 if they hadn't begun it, left it in its credits or have marked it watched since.
- A stop, a mark, finishing an episode (by a gap too), and a title's going or coming back are never ranked as routine.
- Nor is a report that changes the card to `caught_up`, or to `next` with another episode, whatever the card was before.

**Saving.**
- The backlog never hands out routine progress while an urgent change is waiting in its line. That leaves out a stop that's still in a feed, and one whose history is being written or is resting after a failed write.
- It hands out writes no closer together than the rate allows, whether or not the rate divides a second, and the first one waits as long. Every save of a history needs such a turn. This is about when writes start, so a slow disk may finish several together.
- A history leaves the backlog only when a write of it has succeeded and it hasn't changed since that write began, or when it's given up after the feeds have ended, which is counted as unsaved. The backlog never hands out a history that's already being written.
- The tasks that save never write to standard output, and no line of a feed is read with a limit of over 1 MiB.
- A history is only ever saved by `io.save`, which replaces a whole file and syncs it. That this survives a crash is up to Stet's library and the disk.

## What's only tested
- Reading reports and the catalog, including which positions past the end are accepted, and the lines that the commands print.
- That saving and loading a history changes nothing. An acted-out household, with devices that overlap, two episodes and several speeds, has its reports shuffled, repeated and lost, and its history saved and loaded between them.
- That histories which earlier builds saved keep their resume points and finished episodes, and that an unwatched mark keeps or forgets an episode of theirs by its latest viewing then. Also that their gaps count, and that their presses of play are judged afresh.
- What `list` and `show` print after each of a run of drawn marks and sessions, against a slow model.
- What's watched and finished after each of a run of drawn reports, with some lost and others late, against a slow model.
- That other progress is ranked as routine, and the late report that completes a stop as urgent. Priorities and resume points are compared with a slow model, after each of a run of drawn reports.
- That the last of a run of playbacks wins, even if it starts as the one before it stops. The proofs take the order of tied resume points from the code.
- That any drawn mix of repeats reads at most twice as many files as it has histories, that it undoes no new report, and how many histories are kept for it.
- Skipping a line that's too long, and that a save which isn't printed is reported.
- When the operator is told that the feeds are paused, under drawn loads from several feeds.
- The order within each priority, against a plain model, and that a failed write is tried again.
- The way from a feed to the backlog, the worker's use of the clock, and the exit code. The whole program is run on a simulated machine with several feeds at once, a full backlog, one run after another, signals, a slow or full disk, kills and power cuts.
- The built program is run on named pipes, in a terminal that's closed, with its output left unread, on half a million reports from 1,000 viewers, on as many repeats, on marks of 100,000 episodes, and on a session of 20,000 gaps.

## What's checked as it runs
- Each report has to fit the catalog and the worker's clock.
- A history that's loaded has to name its own viewer and title, have its stretches in order and apart, have no episode, and no session that counts, with newer viewing than the title's resume point, and have no episode's resume point that an unwatched mark undoes. Other changes to its file go unnoticed.
