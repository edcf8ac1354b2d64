{"viewer":"ann","title":"harbor","history":{"resume":{"at":"2026-03-04T20:24:10.000Z","device":"tv","session":"a","seq":1,"episode":"s1e1","position_ms":1450000},"pressed_play_at":"2026-03-04T20:00:00.000Z","episodes":{"s1e1":{"watched":{"spans":[{"from":0,"to":1450000}]},"resume":{"at":"2026-03-04T20:24:10.000Z","device":"tv","session":"a","seq":1,"episode":"s1e1","position_ms":1450000},"sessions":{"tv/a":{"seen":{"spans":[{"from":0,"to":2}]},"loose_ends":[{"seq":1,"at":"2026-03-04T20:24:10.000Z","position_ms":1450000,"state":"stopped","speed_percent":100}]}}}}}}
