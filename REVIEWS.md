# Reviews

## 2027-01-09, at 2569c54
Two bugs. Neither loses data.

**Tried, on the built program**
- 2,000 drawn viewers against a separate model of NOTES.md, with gaps, seeks, clocks set back, marks, removals and ties. Their reports were shuffled and repeated over three feeds and four runs, with kills and a full backlog. Every `list` and `show` agreed.
- 600 drawn histories from each of four earlier builds. None lost a stretch, a position or a finished episode, and after more reports all had the model's stretches. Some from the two oldest builds differed in other ways. README.md warns of that, and I didn't trace them.
- Extreme times, numbers and ids, malformed lines, the same feed twice, the output as a feed, 300 idle named pipes, and a signal in the middle of a line.
- Histories that were cut short, links to and out of the store, a store moved while in use, a changed catalog, and long or shuffled sessions.

### Bug 1: sending reports again takes minutes, and holds up other viewers' stops
One viewer has watched 200 episodes once each, with a report every 5 s, of which one in seven was lost. In an empty folder, with `keeper` for tmp/main:

    awk 'BEGIN { printf "{\"titles\":[{\"id\":\"h\",\"episodes\":["
      for (e = 0; e < 200; e++) printf "%s{\"id\":\"e%d\",\"length_ms\":1500000,\"credits_ms\":1440000}", e ? "," : "", e
      print "]}]}" }' > catalog.json
    awk 'BEGIN { for (e = 0; e < 200; e++) for (i = 0; i <= 300; i++) if (i % 7 != 3)
      printf "{\"type\":\"playback\",\"viewer\":\"ann\",\"title\":\"h\",\"episode\":\"e%d\",\"device\":\"phone\",\"session\":\"s\",\"seq\":%d,\"at\":\"2026-%02d-%02dT20:%02d:%02dZ\",\"position_ms\":%d,\"state\":\"%s\"}\n",
        e, i, 1 + e / 25, 1 + e % 25, i / 12, i % 12 * 5, i * 5000, i == 300 ? "stopped" : "playing" }' > feed
    time keeper run feed --catalog catalog.json --store db
    time keeper run feed --catalog catalog.json --store db

- **Right:** the second run takes about as long as the first. SPEC.md expects repeats, and README.md says to send reports again after a kill, since "repeats are harmless".
- **Seen:** the first run took 0.2 s. The second took **145 s**, with a core busy throughout, for 51,600 repeats and no writes.
- Another viewer's stop, behind just the last 5,000 of those lines, was saved after 11.6 s. Stops on a separate feed each took 2.8 s. The store was idle, and standard error said nothing of a delay.
- It happens without lost reports too. With 1,000 episodes, 301,000 new reports took 3 s, and 3,000 repeats then took 4.5 s.
- The history above is 2.3 MB, or nearly 12 KB a session, where README.md says "some 530 bytes".

### Bug 2 (minor): getting to the end of a rewatched episode can be saved as routine
Episodes e1 to e3 are 1,500,000 ms long, with credits at 1,440,000. Ann has finished e1 and e2, and then rewatches e1 to a stop in its credits, so her card is `next` e2. The next day she rewatches e2. A new run gets these two of its reports, and the earlier ones are late or lost:

    {"type":"playback","viewer":"ann","title":"h","episode":"e2","device":"tv","session":"b","seq":289,"at":"2026-03-07T20:24:05Z","position_ms":1445000,"state":"playing"}
    {"type":"playback","viewer":"ann","title":"h","episode":"e2","device":"tv","session":"b","seq":290,"at":"2026-03-07T20:24:10Z","position_ms":1450000,"state":"playing"}

- **Right:** `urgent`. Her card moves on an episode, and README.md said that getting to the end of a rewatched one is never routine.
- **Seen:** `{"viewer":"ann","title":"h","priority":"routine","card":{"status":"next","episode":"e3","position_ms":0}}`

### For the owner to decide
Each was seen. All but the last follow from rules in README.md or NOTES.md, and could still hurt a viewer.
1. **One lost report keeps a removed title gone.** Ann removes a title, and then watches a whole episode of it. If report 0 is lost, the episode is finished but the title stays off her list.
2. **A gap can finish an episode and leave the card behind.** With only report 0 and a playing report in the credits, the card is `resume` at 0. With only report 1 and a stop in the credits, the title isn't listed at all.
3. **Earlier viewing can beat viewing across a gap.** A television's report 0 is at 20:00, and the next to arrive is its stop in the credits at 20:24. Five seconds on a phone at 20:01 take the resume point.
4. **An unwatched mark can forget viewing that's newer than it,** if all of that is across gaps. NOTES.md already asks about this.
5. **A long gap is all or nothing.** A 24-minute gap with 0.6 s of buffering counts for nothing. One that did count is wholly taken back by a late report inside it that's 0.6 s off.
6. **Skips can count.** A pause and an equal skip inside a gap look like steady viewing, as NOTES.md already says. Also, a player that reports every half second and skips half a second each time finishes an episode in half its length.
7. **An unwatched mark can do nothing.** One more steady report from a player that's still running brings the whole episode back as finished. In a history from before marks, five seconds of viewing that's later than the mark and was saved before the upgrade keeps all of the episode.
8. **A store that's moved while in use splits in two, without a word.** The worker starts a new folder at the old name, with histories that lack all earlier viewing, and exits with 0. A second worker can then run on that folder beside it.
