# Reviews
Bugs 1 to 3 below have since been mended, and so have the owner's cases 1 and 9.

## 2027-01-09, at 2569c54
Two bugs. Neither loses data.

**Tried, on the built program**
- 2,000 drawn viewers against a separate model of NOTES.md, with gaps, seeks, clocks set back, marks, removals and ties. Their reports were shuffled and repeated over three feeds and four runs, with kills and a full backlog. Every `list` and `show` agreed.
- 600 drawn histories from each of four earlier builds. None lost a stretch, a position or a finished episode, and after more reports all had the model's stretches. Some from the two oldest builds differed in other ways. README.md warns of that, and I didn't trace them.
- Extreme times, numbers and ids, malformed lines, the same feed twice, the output as a feed, 300 idle named pipes, and a signal in the middle of a line.
- Histories that were cut short, links to and out of the store, a store moved while in use, a changed catalog, and long or shuffled sessions.

### Bug 1: sending reports again takes minutes, and holds up other viewers' stops
One viewer has watched 200 episodes once each, with a report every 5 s, of which one in seven was lost. In an empty folder, with `keeper` for tmp/main:

    awk 'BEGIN { printf "{\"titles\":[{\"id\":\"h\",\"episodes\":["
      for (e = 0; e < 200; e++) printf "%s{\"id\":\"e%d\",\"length_ms\":1500000,\"credits_ms\":1440000}", e ? "," : "", e
      print "]}]}" }' > catalog.json
    awk 'BEGIN { for (e = 0; e < 200; e++) for (i = 0; i <= 300; i++) if (i % 7 != 3)
      printf "{\"type\":\"playback\",\"viewer\":\"ann\",\"title\":\"h\",\"episode\":\"e%d\",\"device\":\"phone\",\"session\":\"s\",\"seq\":%d,\"at\":\"2026-%02d-%02dT20:%02d:%02dZ\",\"position_ms\":%d,\"state\":\"%s\"}\n",
        e, i, 1 + e / 25, 1 + e % 25, i / 12, i % 12 * 5, i * 5000, i == 300 ? "stopped" : "playing" }' > feed
    time keeper run feed --catalog catalog.json --store db
    time keeper run feed --catalog catalog.json --store db

- **Right:** the second run takes about as long as the first. SPEC.md expects repeats, and README.md says to send reports again after a kill, since "repeats are harmless".
- **Seen:** the first run took 0.2 s. The second took **145 s**, with a core busy throughout, for 51,600 repeats and no writes.
- Another viewer's stop, behind just the last 5,000 of those lines, was saved after 11.6 s. Stops on a separate feed each took 2.8 s. The store was idle, and standard error said nothing of a delay.
- It happens without lost reports too. With 1,000 episodes, 301,000 new reports took 3 s, and 3,000 repeats then took 4.5 s.
- The history above is 2.3 MB, or nearly 12 KB a session, where README.md says "some 530 bytes".

### Bug 2 (minor): getting to the end of a rewatched episode can be saved as routine
Episodes e1 to e3 are 1,500,000 ms long, with credits at 1,440,000. Ann has finished e1 and e2, and then rewatches e1 to a stop in its credits, so her card is `next` e2. The next day she rewatches e2. A new run gets these two of its reports, and the earlier ones are late or lost:

    {"type":"playback","viewer":"ann","title":"h","episode":"e2","device":"tv","session":"b","seq":289,"at":"2026-03-07T20:24:05Z","position_ms":1445000,"state":"playing"}
    {"type":"playback","viewer":"ann","title":"h","episode":"e2","device":"tv","session":"b","seq":290,"at":"2026-03-07T20:24:10Z","position_ms":1450000,"state":"playing"}

- **Right:** `urgent`. Her card moves on an episode, and README.md said that getting to the end of a rewatched one is never routine.
- **Seen:** `{"viewer":"ann","title":"h","priority":"routine","card":{"status":"next","episode":"e3","position_ms":0}}`

### For the owner to decide
Each was seen. All but the last follow from rules in README.md or NOTES.md, and could still hurt a viewer.
1. **One lost report keeps a removed title gone.** Ann removes a title, and then watches a whole episode of it. If report 0 is lost, the episode is finished but the title stays off her list.
2. **A gap can finish an episode and leave the card behind.** With only report 0 and a playing report in the credits, the card is `resume` at 0. With only report 1 and a stop in the credits, the title isn't listed at all.
3. **Earlier viewing can beat viewing across a gap.** A television's report 0 is at 20:00, and the next to arrive is its stop in the credits at 20:24. Five seconds on a phone at 20:01 take the resume point.
4. **An unwatched mark can forget viewing that's newer than it,** if all of that is across gaps. NOTES.md already asks about this.
5. **A long gap is all or nothing.** A 24-minute gap with 0.6 s of buffering counts for nothing. One that did count is wholly taken back by a late report inside it that's 0.6 s off.
6. **Skips can count.** A pause and an equal skip inside a gap look like steady viewing, as NOTES.md already says. Also, a player that reports every half second and skips half a second each time finishes an episode in half its length.
7. **An unwatched mark can do nothing.** One more steady report from a player that's still running brings the whole episode back as finished. In a history from before marks, five seconds of viewing that's later than the mark and was saved before the upgrade keeps all of the episode.
8. **A store that's moved while in use splits in two, without a word.** The worker starts a new folder at the old name, with histories that lack all earlier viewing, and exits with 0. A second worker can then run on that folder beside it.

## 2027-01-09, a second look, at 8e1686a
One new bug, which loses data. The code hasn't changed since the review above, so its two bugs stand.

**Tried, on the built program, where that review didn't look**
- Ending a busy worker by closing its terminal, by Ctrl-C in a pipeline and by `timeout`. Suspending it, and closing or filling its output and standard error.
- Real system calls made to fail (sync, rename, mkdir, open) or to run slowly. Every failed save was tried again and landed.
- A stop on a quiet pipe beside 5,000 busy feeds (saved within 0.4 s), rates up to 10,000, 100,000 histories, 100,000 titles, and a title of 15,000 episodes. Only repeats were slow, as in bug 1 above: 15,000 marks took 7 s when new, and 76 s again.
- Time zones, leap seconds and nanoseconds, ids like `--help` and `NUL`, repeated or deeply nested JSON fields, odd paths for the store and the feeds, and a drawn digit in place of each of the 932 in a saved history. Nothing panicked.

### Bug 3: closing the worker's terminal skips the grace period, and loses the waiting stops
Fifty viewers each play and stop. The worker is started from bash in a terminal, which is closed a second later, as when an ssh connection drops. In an empty folder, with tmp/main on the PATH as `keeper`:

    echo '{"titles":[{"id":"h","episodes":[{"id":"e1","length_ms":1500000,"credits_ms":1440000}]}]}' > catalog.json
    for v in $(seq 50); do
      r='{"type":"playback","viewer":"v'$v'","title":"h","episode":"e1","device":"tv","session":"s"'
      echo "$r"',"seq":0,"at":"2026-03-04T20:00:00Z","position_ms":0,"state":"playing"}'
      echo "$r"',"seq":1,"at":"2026-03-04T20:00:05Z","position_ms":5000,"state":"stopped"}'
    done > feed
    python3 -c 'import os, pty, time
    pid, terminal = pty.fork()
    if pid == 0: os.execvp("bash", ["bash", "--norc", "-i"])
    os.write(terminal, b"cat feed | keeper run --catalog catalog.json --store db\n")
    time.sleep(1); os.close(terminal); time.sleep(6)'
    ls db | wc -l

- **Right:** 50. README.md says that the worker goes on saving for 30 s after SIGHUP, and these need 4 s more. A second signal may end that, but the operator did just one thing, and it's the usual cause of a SIGHUP. After one `kill -HUP`, all 50 are saved.
- **Seen:** **9**, in 14 of 20 runs, and 50 in the rest. The worker ends at once, and 41 viewers' stops are lost. It got two SIGHUPs within a millisecond, one from bash and one from the kernel.
- With standard error on that terminal, nobody is told, against rule 7 of NOTES.md. With `2> err`, the file has `writes: 9; unsaved: 41`.

### For the owner to decide
Each was seen. None is ruled out by README.md or NOTES.md, and each could hurt a viewer. The numbers go on from the list above.

9. **A film whose `credits_ms` is its length finishes only at that exact millisecond.** Ann watches all of it. If her player stops 20 ms short, the film stays on her list at `resume`. If it stops 20 ms over, the stop is refused, and the film stays there too.
10. **Times in whole seconds, as in README.md's examples, can lose much of steady viewing.** With a report every 5.4 s, exact positions and none lost, 886 s of 1,469 s counted. The episode was left unfinished, without a word.
11. **An ordinary restart saves only about 300 histories,** by default, though 100,000 may be waiting. With 1,000 stops waiting, SIGTERM lost 692. Standard error gives their number, but not whose they were.
12. **Saves that keep failing can starve healthy ones.** With 400 urgent histories failing at the default rate, their retries took the turns. Another viewer's removal waited 36 s, and routine progress was still unsaved after three minutes.
13. **A read that fails once drops the report,** though a write would be tried again. The worker was out of file descriptors for 0.2 s, and a stop was refused for good.
14. **A named pipe is read only until its first writer closes it.** If another feed is open, the worker runs on and says nothing. A writer that reconnects hangs, and its reports are never read.
15. **A device that reuses a session id loses its viewing without a word.** The next day's 101 reports of that episode were all taken for repeats, the resume point stayed where it was, and the exit code was 0.
16. **A device whose clock is six minutes fast can do nothing.** Its viewing and its removals are refused as they come in.
17. **Changes to the catalog can undo a viewer's choices.** A removal is refused while its title is out of the catalog, so the title is on the list when it returns. If just the current episode is withdrawn, the whole series leaves the list, and marking the episode before it as watched doesn't bring it back.
18. **Autoplay brings a removed title back.** Ann removes it near the end of an episode, and her television starts the next by itself.
19. **Standard error that isn't read stops all saving.** 2,000 reports of an episode that's not in the catalog were enough, and a removal on another feed then went unsaved.
