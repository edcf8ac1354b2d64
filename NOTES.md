# Notes

## Open questions about the spec
- **What is the store?** The spec names none. Here it's a folder with a file for each viewer and title, and its throttle is a number of writes per second that the operator gives.
- **What does a device send?** Here it numbers the reports of each playback session from 0. Without numbers, nobody could tell a missing report from a quiet spell, and a seek could hide in the gap.
- **When is an episode finished?** Here, when the viewer has watched as far as its credits, and has watched three quarters of what comes before them.
- **Does a television that's still playing bring back a title that was just removed on a phone?** Here it doesn't. "Play it again" is taken to mean pressing play after the removal: starting a session, or going on from a pause.
- **Whose clock says which viewing is newer?** The devices', since the order of arrival says nothing. Two devices whose clocks differ by a minute can have their order wrong within that minute.

## Rules that must always hold
1. A late report of earlier viewing never replaces my newer resume point.
2. Seconds that I skipped never count as watched.
3. Seconds that I watched twice count once.
4. A title that I removed stays gone until I play it again.
5. My history comes out the same however late, how often or in what order my reports arrive.
6. My stops and finished episodes are saved ahead of routine progress, and the store never gets more writes than it allows.
7. Nothing that I watched is dropped without a word, and a crash never damages what was saved.
