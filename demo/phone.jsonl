{"type":"playback","viewer":"ann","title":"harbor","episode":"s1e1","device":"phone","session":"a1","seq":0,"at":"2026-03-01T08:00:00.000Z","position_ms":0,"state":"playing"}
{"type":"playback","viewer":"ann","title":"harbor","episode":"s1e1","device":"phone","session":"a1","seq":1,"at":"2026-03-01T08:11:00.000Z","position_ms":660000,"state":"stopped"}
{"type":"playback","viewer":"ann","title":"harbor","episode":"s1e1","device":"phone","session":"a1","seq":1,"at":"2026-03-01T08:11:00.000Z","position_ms":660000,"state":"stopped"}
{"type":"playback","viewer":"ann","title":"dunes","episode":"film","device":"phone","session":"a1","seq":0,"at":"2026-03-01T09:00:00.000Z","position_ms":0,"state":"playing"}
{"type":"playback","viewer":"ann","title":"dunes","episode":"film","device":"phone","session":"a1","seq":1,"at":"2026-03-01T09:10:00.000Z","position_ms":600000,"state":"stopped"}
