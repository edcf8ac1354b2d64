{"viewer":"ann","title":"dunes","history":{"resume":{"at":"2026-03-03T20:10:00.000Z","goes_on":false,"device":"tv","session":"a","seq":1,"episode":"film","position_ms":1800000},"pressed_play_at":"2026-03-03T20:00:00.000Z","episodes":{"film":{"stet_version":2,"watched":{"spans":[{"from":0,"to":1800000}]},"furthest_ms":1800000,"resume":{"at":"2026-03-03T20:10:00.000Z","goes_on":false,"device":"tv","session":"a","seq":1,"episode":"film","position_ms":1800000},"sessions":{"phone/a":{"seen":{"spans":[{"from":0,"to":2}]},"loose_ends":[{"seq":1,"at":"2026-03-01T08:20:00.000Z","position_ms":1200000,"state":"stopped","speed_percent":100}]},"tv/a":{"seen":{"spans":[{"from":0,"to":2}]},"loose_ends":[{"seq":1,"at":"2026-03-03T20:10:00.000Z","position_ms":1800000,"state":"stopped","speed_percent":100}]}},"left_off":{"phone/a":{"at":"2026-03-01T08:20:00.000Z","goes_on":false,"device":"phone","session":"a","seq":1,"episode":"film","position_ms":1200000},"tv/a":{"at":"2026-03-03T20:10:00.000Z","goes_on":false,"device":"tv","session":"a","seq":1,"episode":"film","position_ms":1800000}},"stops":{"phone/a":{"seq":1,"position_ms":1200000},"tv/a":{"seq":1,"position_ms":1800000}}}}}}
