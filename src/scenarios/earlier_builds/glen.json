{"viewer":"ann","title":"glen","history":{"resume":{"at":"2026-03-06T20:10:00.000Z","goes_on":false,"device":"tv","session":"a","seq":2,"episode":"film","position_ms":600000},"removed_at":"2026-03-05T22:00:00.000Z","episodes":{"film":{"stet_version":4,"progress":{"watched":{"spans":[{"from":5000,"to":600000}]},"furthest_ms":600000},"resume":{"at":"2026-03-06T20:10:00.000Z","goes_on":false,"device":"tv","session":"a","seq":2,"episode":"film","position_ms":600000},"sessions":{"tv/a":{"seen":{"spans":[{"from":1,"to":3}]},"loose_ends":[{"seq":1,"at":"2026-03-06T20:00:05.000Z","position_ms":5000,"state":"playing","speed_percent":100},{"seq":2,"at":"2026-03-06T20:10:00.000Z","position_ms":600000,"state":"stopped","speed_percent":100}]}},"left_off":{"tv/a":{"at":"2026-03-06T20:10:00.000Z","goes_on":false,"device":"tv","session":"a","seq":2,"episode":"film","position_ms":600000}},"stops":{"tv/a":{"seq":2,"position_ms":600000}},"shares":{"tv/a":{"watched":{"spans":[{"from":5000,"to":600000}]},"furthest_ms":600000}}}}}}
