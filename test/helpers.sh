# What the scripts in this folder share. Their catalog has one title, Harbor.

keeper() { "$PROGRAM" "$@" --catalog catalog.json --store db; }

# Writes catalog.json. Each COUNT LENGTH_MS CREDITS_MS adds that many episodes, numbered from e0.
write_catalog() {
  awk 'BEGIN {
    printf "{\"titles\":[{\"id\":\"harbor\",\"episodes\":["
    for (arg = 1; arg < ARGC; arg += 3) for (i = 0; i < ARGV[arg] + 0; i++) {
      printf "%s{\"id\":\"e%d\",\"length_ms\":%d,\"credits_ms\":%d}",
        (episode ? "," : ""), episode, ARGV[arg + 1], ARGV[arg + 2]
      episode++
    }
    print "]}]}"
  }' "$@" > catalog.json
}

# Runs awk statements that print reports. Their times are in seconds since the start of 2026.
reports() {
  awk '
    function at(seconds,   day, month) {
      day = int(seconds / 86400)
      for (month = 1; day >= days_in[month] + 0; month++) day -= days_in[month]
      return sprintf("\"at\":\"2026-%02d-%02dT%02d:%02d:%02dZ\"",
        month, day + 1, seconds / 3600 % 24, seconds / 60 % 60, seconds % 60)
    }

    function begin_line(type, viewer) {
      printf "{\"type\":\"%s\",\"viewer\":\"%s\",\"title\":\"harbor\",", type, viewer
    }

    function playback(viewer, episode, session, seq, seconds, position_ms, state) {
      begin_line("playback", viewer)
      printf "\"episode\":\"e%d\",\"device\":\"tv\",\"session\":\"%s\",\"seq\":%d,%s," \
        "\"position_ms\":%d,\"state\":\"%s\"}\n",
        episode, session, seq, at(seconds), position_ms, state
    }

    function mark_first(viewer, count, status, seconds,   i) {
      begin_line("mark", viewer)
      printf "\"episodes\":["
      for (i = 0; i < count; i++) printf "%s\"e%d\"", (i ? "," : ""), i
      printf "],\"as\":\"%s\",%s}\n", status, at(seconds)
    }

    function removal(viewer, seconds) {
      begin_line("remove", viewer)
      print at(seconds) "}"
    }

    BEGIN { split("31 28 31 30 31 30 31 31 30 31 30 31", days_in) }
    BEGIN { '"$1"' }'
}
