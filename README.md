# Continue Watching Keeper

`keeper` folds playback reports from a household's devices into watched stretches and resume points. It reads any number of feeds while it writes to a throttled store. All the reports about one viewer and title that come in between two writes are combined, and stops, finished episodes and removals go ahead of routine progress.

## Try it
In demo/, Ann finishes an episode on her television and removes a film. Her phone's reports of both arrive three days late.

    stet build
    tmp/main run demo/tv.jsonl demo/phone.jsonl --catalog demo/catalog.json --store tmp/store
    tmp/main list ann --catalog demo/catalog.json --store tmp/store
    tmp/main show ann harbor --catalog demo/catalog.json --store tmp/store

`run` prints a line for each write, once it's on the disk. `list` prints her Continue Watching list, most recent first, and `show` what she has watched of each episode:

    {"title":"harbor","card":{"status":"next","episode":"s1e2","position_ms":0},"viewed_at":"2026-03-04T20:12:35.000Z"}
    {"episode":"s1e1","finished":true,"position_ms":1450000,"watched_ms":1350000,"stretches":[{"from":0,"to":900000},{"from":1000000,"to":1450000}]}

A card's status is `resume` or `next`, or for a title that's off the list, `caught_up`, `removed` or `no_place`.

## Reports
A feed is a file, a named pipe or standard input, with one report on each line:

    {"type":"playback","viewer":"ann","title":"harbor","episode":"s1e1","device":"tv","session":"a1","seq":1,"at":"2026-03-04T20:05:00Z","position_ms":900000,"state":"playing"}
    {"type":"remove","viewer":"ann","title":"dunes","at":"2026-03-04T20:13:00Z"}

- A device gives each playback a new `session`, and numbers its reports from 0 in `seq`.
- `at` is the device's time, and `state` is `playing`, `paused` or `stopped`. `speed_percent` may be 1 to 1600, and is 100 if it's left out.
- An id is 1 to 200 ASCII letters, digits, `-`, `_` or `.`, and doesn't start with `.`.

The catalog lists each title's episodes in order, as in demo/catalog.json. A film is a title with one episode.

## Running a worker
| Option of `run` | Default | Meaning |
|-|-|-|
| `--writes-per-second` | 10 | the store's throttle |
| `--max-waiting` | 100000 | how many histories may be unsaved before the feeds are paused |
| `--grace` | 30s | how long it goes on saving after SIGINT, SIGTERM or SIGHUP |

**Set `--max-waiting` above the number of histories that may be changing at once.** A stop can only go ahead once it has been read. While the backlog is full, every feed is paused, so a stop waits there behind routine progress. If reports keep coming faster than the store makes room, that wait keeps growing.

It ends when every feed has ended and everything is saved. A signal stops the feeds, and a second one ends the grace period. A kill loses what was still waiting, so send the recent reports again afterward. Repeats are harmless.

The exit code is 1 if a line was refused, a feed or a history couldn't be read, or something wasn't saved or printed, and standard error says what. It's 2 if the command couldn't start. After a clean stop, it ends by the signal that it got.

## What's proved
These hold for every history in memory and every report that's applied to it.
- A title's resume point is never replaced by one with an earlier time. A late report leaves it as it was, unless it links up with a newer report of its own session.
- Exactly those milliseconds become watched that lie between the two reports of a consecutive pair whose position kept pace with the clock, to within half a second. So a skip of a second or more doesn't count, unless something else between the same two reports, such as a stall, cancels it out. That every pair is found is only tested.
- An episode's watched time counts each millisecond once.
- An episode is finished exactly when it was watched as far as its credits, along with three quarters of what comes before them, and nobody is moved on from an unfinished one. Which episode comes next is only tested.
- A removed title comes back only when a report shows that play was pressed after the removal.
- A stop, or a title's going or coming back, is never ranked as routine.

## What's only tested
- A history matches an acted-out evening whose reports are shuffled and repeated.
- Finishing an episode is ranked as urgent. The backlog matches a plain model: urgent changes go first, writes keep to the rate and no change is lost.
- The whole program is run on a simulated machine with several feeds at once, signals, a slow or full disk, kills and power cuts.
- The built program is run on named pipes, and on half a million reports from 1,000 viewers.
