# Continue Watching Keeper

`keeper` keeps each viewer's Continue Watching list for a streaming service. Televisions and phones report their position every few seconds, which is far more often than the service can save it, and their reports may be repeated, lost or days late. `keeper` works out from them what was watched, where to resume and which episode comes next. It combines the changes to each viewer's history of a title, and writes them to a throttled store with the urgent ones first.

## Try it
In demo/, Ann finishes an episode on her television and removes a film. Her phone's reports of both arrive three days late. Run these from the project's top folder:

    stet build
    tmp/main run demo/tv.jsonl demo/phone.jsonl --catalog demo/catalog.json --store tmp/store
    tmp/main list ann --catalog demo/catalog.json --store tmp/store
    tmp/main show ann harbor --catalog demo/catalog.json --store tmp/store

`run` folds the reports into the store, and prints a line for each write once it's on the disk. `list` prints her list, with the most recently viewed title first:

    {"title":"harbor","card":{"status":"next","episode":"s1e2","position_ms":0},"viewed_at":"2026-03-04T20:12:35.000Z"}

`show` prints what she has watched of each episode:

    {"episode":"s1e1","finished":true,"position_ms":1450000,"watched_ms":1350000,"stretches":[{"from":0,"to":900000},{"from":1000000,"to":1450000}]}

## The catalog and the cards
The catalog lists each title's episodes in order. A film is a title with one episode. `credits_ms` is where the credits start, from 1 to `length_ms`.

    {"titles": [
      {"id": "harbor", "episodes": [
        {"id": "s1e1", "length_ms": 1500000, "credits_ms": 1440000},
        {"id": "s1e2", "length_ms": 1500000, "credits_ms": 1440000}
      ]}
    ]}

A position is **in the credits** from `credits_ms`, or from five seconds before the end if that's sooner. An episode is **finished** once three quarters of what comes before `credits_ms` has been watched, and some report has a position in its credits. Those can happen in either order and in different sessions. An episode is also finished while it's marked watched.

Each title has a card, and is on the list if the card's status is `resume` or `next`.

| Status | Meaning |
|-|-|
| `resume` | The viewer left off in this episode, at this position. |
| `next` | They left off in a finished episode's credits, or marked it watched, so this one comes next. |
| `caught_up` | They would go on to the next episode, but there is none. |
| `removed` | They removed the title, and haven't pressed play since. |
| `no_place` | They have no viewing or watched mark, or their episode has left the catalog. |

## Reports
A feed is a file, a named pipe or standard input, with one report on each line:

    {"type":"playback","viewer":"ann","title":"harbor","episode":"s1e1","device":"tv","session":"a1","seq":1,"at":"2026-03-04T20:05:00.000Z","position_ms":900000,"state":"playing"}
    {"type":"remove","viewer":"ann","title":"dunes","at":"2026-03-04T20:13:00.000Z"}
    {"type":"mark","viewer":"ann","title":"harbor","episodes":["s1e1","s1e2"],"as":"watched","at":"2026-03-05T09:00:00.000Z"}

- A device gives each playback a new `session`, and numbers its reports from 0 in `seq`. Each episode's reports are a session of their own, whatever its id.
- `at` is the device's time, and `state` is `playing`, `paused` or `stopped`. `speed_percent` may be 1 to 1600, and is 100 if it's left out.
- A position up to a second past the episode's end is taken as the end, and one that's further is refused.
- An id is 1 to 200 ASCII letters, digits, `-`, `_` or `.`, and doesn't start with `.`.

**Watching.** Two reports **kept pace** if the earlier is `playing`, and the position went forward with the clock, to within half a second and no more than twice as far as there was time for. The stretch between them is watched if they're consecutive, or if they have a **gap** of lost reports between them. When a lost report turns up, each side of it is judged afresh, which can leave an episode unfinished again.

**Resuming.** A title, and each of its episodes, resumes in the session that has the latest viewing by the devices' clocks. **Viewing** is a report 0 that's `playing`, or two consecutive reports between which a playing player moved. A gap isn't viewing, and nor is a stop alone. The position is that of the session's highest-numbered report that shows viewing or is a stop.

**Removals.** A removed title stays gone until a later **press of play**. That is any `playing` report, unless the nearest lower-numbered one that has arrived from its session is also `playing`. So a title can go again when a lost report turns up.

**Marks.** A viewer can mark episodes as `watched` or `unwatched`. An unwatched mark forgets the episode's sessions that have no viewing later than it, and only the rest **count** in the rules above for watching, finishing and resuming. A watched mark adds no stretches, and **stands** unless the episode has an unwatched mark that's at least as late. While it stands, `show` has `"marked":true`. A viewer who has marked their current or next episode watched since they last viewed the title gets the first later one that's unfinished.

NOTES.md has the finer rules, such as how ties are settled and which changes are urgent.

## Running a worker
| Option of `run` | Default | Meaning |
|-|-|-|
| `--writes-per-second` | 10 | the store's throttle |
| `--max-waiting` | 100000 | how many histories may be unsaved before the feeds are paused, and how many saved ones may be kept for repeats |
| `--grace` | 30s | how long it goes on saving after SIGINT, SIGTERM or SIGHUP |

**Set `--max-waiting` above the number of histories that may be changing at once.** A short one takes about 1 KB of memory. A full backlog pauses every feed, and standard error says so. A stop then waits in its feed behind routine progress, and under steady overload that wait keeps growing.

A worker ends when every feed has ended and everything is saved and printed. A signal stops the feeds and begins the grace period. A later SIGINT or SIGTERM ends that, but a SIGHUP neither ends nor lengthens it. A kill loses what was still waiting, so send the recent reports again afterward. Repeats cause no write, and take about as long as new reports unless those of more than `--max-waiting` histories are mixed together.

The exit code is 1 if a line was refused, a feed or a history couldn't be read, or something wasn't saved or printed, and standard error says what. It's 2 if the command couldn't start. After a clean stop, the worker ends by the signal that it got.

## Limits
**Devices**
- Times in whole seconds can lose steady viewing, so send them with milliseconds.
- If a device reuses a session's id in the same episode, reports with numbers that it has used are taken for repeats.
- A device whose clock is over five minutes fast has its reports refused. Clocks that differ by less can still put viewing, removals and marks in the wrong order.
- A skip counts as watched if it's half a second or less, or if buffering cancels it out between two reports. If a player reports twice a second, small skips can be half of what's watched. A gap can hide a long one, such as a minute's skip after a minute's pause.
- A gap is judged whole, so 0.6 s of buffering loses all of it. It can also finish an episode while the card stays behind.
- A press of play is dated by the next report, so one just before a removal can bring the title back. So can a new session that a television starts by itself. So can playing on, if the reports from before the removal are all missing or end with a pause. But going on from a pause whose reports were all lost doesn't bring it back.
- A session counts whole or not at all. A television that plays on after an unwatched mark keeps all that it watched, and one that has only gaps after the mark loses it all.

**The catalog**
- A title leaves the list if its current episode leaves the catalog.
- A removal is refused while its title is out of the catalog.

**The worker and its store**
- A signal leaves time for only the grace period times the rate in writes, which is 300 by default. Saves that keep failing use up turns too.
- The store is a folder that one worker uses at a time, and it mustn't be moved while it's in use. Stop the worker before you restore or delete a history, or it may take reports that the old file had for repeats.
- If a history can't be read, even for a moment, the report is refused. Each report about a damaged history reads its file again.
- A named pipe is read only until its first writer closes it. Every feed is open at once, so keep their number well under `ulimit -n`.
- Standard error has to be read. If it's a pipe that fills up, the whole worker waits.
- A saved history grows by some 500 bytes with each session and 260 with each gap. A session with tens of thousands of gaps is slow to fold, to mark and to upgrade, and taking back a gap's stretch looks at each of the episode's sessions.

## Histories from earlier builds
Every earlier build's histories still open, and keep their resume points and finished episodes. A build from before the latest layout can't read what this one saves.

- Their gaps, presses of play and last five seconds are judged by today's rules at once, with nothing sent again. So a title that was kept gone for a lost report comes back.
- They may not gain from a stop or a position in the credits that they took in then, and sending it again is a repeat. A stop that was refused for being just past the end does count once it's sent again.
- In a history from before marks, all that an episode had is kept or forgotten together, by its latest viewing then. Once that's forgotten, it doesn't come back if one of its sessions goes on. Its gaps go with their own sessions.

## What's proved
The proofs cover calls that return, and don't rule out a panic. They go by what the reports show, with the terms in bold above. So a skip that the reports hide still counts, and a press of play may be one that the viewer never made.

**After any run of reports** (src/replay.stet). These start from an empty history that stays in memory, and assume that no two different reports have the same number in one session.
- What's watched and finished, the resume points, the marks that stand and whether the title is removed don't depend on how late, how often or in what order the reports arrive.
- What's watched, what's finished, where the title and each episode resume, and when the title is gone follow the rules above exactly.
- An episode that's marked unwatched has no stretches and no resume point until it has later viewing.
- If two consecutive reports kept pace and end after their episode's unwatched marks, their stretch stays watched, and the title's resume point is no older than they are.
- No gap covers up a skip that two consecutive reports show, in an episode with one session that never went back over it.
- Whichever reports are lost, a title is back if a session has a `playing` report, and all of that session's reports that arrived are later than every removal.

**For any history and any report.**
- Only an unwatched mark that's at least as late replaces the title's resume point by an older one, or by none. A playback report replaces another device's only with viewing that's at least as new.
- Two sessions are never taken for one, and each watched millisecond is counted once.
- A mark never changes whether the title is removed.
- The card moves on exactly when the viewer left off in a finished episode's credits, marked that episode watched since, or has watched marks and no resume point, unless the title is removed. From a resume point, it never passes over an unfinished episode.
- A stop, a report that makes a stop the title's resume point, a mark, finishing an episode, a new next episode, being caught up, and a title's going or coming back are never ranked as routine.

**Saving.**
- The backlog hands out no routine progress while an urgent change is waiting in its line. That leaves out a stop that's still in a feed, and a history that's being written or is resting after a failed write.
- Every save needs a turn, and turns are no closer together than the rate allows. A slow disk may still finish several writes together.
- A history leaves the backlog only when its latest state has been written, or when it's given up after the feeds have ended and is counted as unsaved.
- The tasks that save never write to standard output, and no line is read with a limit of over 1 MiB.
- A history is only saved by replacing its whole file and syncing it. Surviving a crash is then up to Stet's library and the disk.

## What's only tested
- Reading reports and the catalog, the lines that the commands print, and saving and loading histories in every layout are only tested.
- So are the ranking of other changes, the order within each priority, retries, the cost of repeats, and that the last playback wins a tie. The proofs take the order of ties from the code.
- So is the worker as a whole, including its use of the clock, its notices and its exit code. The tests in src/scenarios/ run it on a simulated machine with several feeds, a full backlog, signals, a failing disk, kills and power cuts.

Other tests draw reports, shuffle, repeat and lose them, and compare the history with slow models. The scripts in test/ run the built program on named pipes, in a closed terminal and on large inputs, such as half a million reports.

Two things are checked as the program runs. Each report has to fit the catalog and the worker's clock. A history that's loaded has to name its own viewer and title, have its stretches in order, and have resume points that agree with its sessions and marks. Other changes to its file go unnoticed.

To prove the claims and run every test:

    stet prove --thorough
    stet test --thorough --scripts
