{"type":"playback","viewer":"ann","title":"harbor","episode":"s1e1","device":"tv","session":"a1","seq":0,"at":"2026-03-04T20:00:00.000Z","position_ms":600000,"state":"playing"}
{"type":"playback","viewer":"ann","title":"harbor","episode":"s1e1","device":"tv","session":"a1","seq":1,"at":"2026-03-04T20:05:00.000Z","position_ms":900000,"state":"playing"}
{"type":"playback","viewer":"ann","title":"harbor","episode":"s1e1","device":"tv","session":"a1","seq":2,"at":"2026-03-04T20:05:05.000Z","position_ms":1000000,"state":"playing"}
{"type":"playback","viewer":"ann","title":"harbor","episode":"s1e1","device":"tv","session":"a1","seq":3,"at":"2026-03-04T20:12:35.000Z","position_ms":1450000,"state":"stopped"}
{"type":"remove","viewer":"ann","title":"dunes","at":"2026-03-04T20:13:00.000Z"}
