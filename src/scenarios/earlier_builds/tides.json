{"viewer":"ann","title":"tides","history":{"resume":{"at":"2026-03-05T20:00:00.000Z","goes_on":true,"device":"tv","session":"a","seq":116,"episode":"t1","position_ms":580000},"pressed_play_at":"2026-03-05T20:00:00.000Z","episodes":{"t1":{"stet_version":3,"progress":{"watched":{"spans":[]},"furthest_ms":580000},"resume":{"at":"2026-03-05T20:00:00.000Z","goes_on":true,"device":"tv","session":"a","seq":116,"episode":"t1","position_ms":580000},"sessions":{"tv/a":{"seen":{"spans":[{"from":0,"to":1},{"from":116,"to":117}]},"loose_ends":[{"seq":0,"at":"2026-03-05T20:00:00.000Z","position_ms":0,"state":"playing","speed_percent":100},{"seq":116,"at":"2026-03-05T20:09:40.000Z","position_ms":580000,"state":"stopped","speed_percent":100}]}},"left_off":{"tv/a":{"at":"2026-03-05T20:00:00.000Z","goes_on":true,"device":"tv","session":"a","seq":0,"episode":"t1","position_ms":0}},"stops":{"tv/a":{"seq":116,"position_ms":580000}},"shares":{"tv/a":{"watched":{"spans":[]},"furthest_ms":580000}}}}}}
