// keeper run [FEED...] --catalog FILE --store FOLDER
// keeper list VIEWER --catalog FILE --store FOLDER
// keeper show VIEWER TITLE --catalog FILE --store FOLDER
import cli
import io
import ./catalog { Catalog }
import ./history { History }
import ./ids { Id }
import ./reports { Key }
import ./store { Store }
import ./views
import ./worker { Worker }

// The store is only written through the backlog's throttle, and only by replacing a whole file.
claim never uses files except [files.read, Store.take_over, Store.save]
claim never uses Store.save except [Worker.write]
claim never uses Worker.write except [Worker.write_backlog]

// Keeps each viewer's Continue Watching list.
data Keeper {
  catalog: cli.File,  // the titles and their episodes, as JSON
  store: cli.File,    // where the histories are saved
  command: Command,
}

type Command =
  | run(Run)                     // fold reports into the store until every feed ends
  | list(viewer: Id)             // print a viewer's Continue Watching list
  | show(viewer: Id, title: Id)  // print what a viewer has watched of a title

Keeper is cli.Cli {
  catalog as "--catalog FILE", store as "--store FOLDER", command as "COMMAND"
}

data Run {
  feeds: List<cli.FileOrDash>,      // files or pipes of reports, or else standard input
  writes_per_second: Rate = 10,     // how many writes the store allows
  max_waiting: Positive = 100_000,  // pause the feeds while this many histories are unsaved
  grace: Duration = 30s,            // how long to go on saving after a signal
} where feeds.count(feed => feed.path() is none) <= 1, "standard input can only be read once"

Run is cli.Cli { feeds as "FEED" }

type Positive = Int where it >= 1
type Rate = Int where 1 <= it <= 1_000_000  // The clock counts microseconds.

// Returns the shortest time between writes that keeps them to the rate.
fn spacing_for(rate: Rate) -> Duration {
  claim result.micros() * rate >= 1_000_000
  claim (result.micros() - 1) * rate < 1_000_000

  1us * 1_000_000.ceil_div(rate)
}

fn run(saved: Store, take titles: Catalog, options: Run) -> u8 {
  // The worker is never given a pace that's faster than the store allows.
  claim before Worker.run(running, _) {
    running.spacing.micros() * options.writes_per_second >= 1_000_000
  }

  _lock = saved.take_over() catch io.Error { reason: :busy, .. } {
    return io.report(2, "keeper: another worker is using this store")
  }

  feeds: List<Path?> = if options.feeds.is_empty() {
    [none]
  } else {
    options.feeds.map(feed => feed.path())
  }

  tally = Worker {
    titles,
    store: saved,
    spacing: spacing_for(options.writes_per_second),
    max_waiting: options.max_waiting,
    grace: options.grace,
  }.run(feeds)

  Log.line(
    "keeper: reports: {tally.accepted} new, {tally.repeated} repeated, {tally.refused} refused; writes: {tally.writes}; unsaved: {tally.unsaved}"
  )
  if tally.has_problems() { return 1 }

  // Shells expect a program to end by the signal that it received.
  if tally.signal is some(signal) { Signals.exit_with_signal(signal) }
  0
}

// A mistyped folder would otherwise look like a viewer who has watched nothing.
fn check_exists(saved: Store) {
  if not io.exists(saved.folder) { fail io.error(saved.folder, :missing) }
}

// A damaged history is reported, and doesn't hide the viewer's other titles.
fn list(saved: Store, titles: Catalog, viewer: Id) -> u8 {
  check_exists(saved)
  var histories = List<(catalog.Title, History)>(), exit_code: u8 = 0
  for id in saved.titles(viewer) {
    title = titles.title(id) else continue
    history = saved.load(Key { viewer, title: id }) catch e {
      exit_code = io.report(1, "keeper: {e}")
      continue
    }

    histories.push((title, history))
  }

  for line in views.list_lines(histories) { Console.print(line) }
  exit_code
}

fn show(saved: Store, titles: Catalog, key: Key) -> u8 {
  check_exists(saved)
  title =
    titles.title(key.title) else return io.report(2, "keeper: {key.title} isn't in the catalog")
  history = saved.load(key) catch e { return io.report(1, "keeper: {e}") }
  for line in views.episode_lines(title, history) { Console.print(line) }
  0
}

fn main() -> u8 {
  keeper = cli.read<Keeper>("keeper") catch e { return cli.report(e) }
  titles = catalog.parse(io.read(keeper.catalog.path())) catch e {
    return io.report(2, "keeper: the catalog: {e}")
  }

  saved = Store { folder: keeper.store.path() }
  match keeper.command {
    :run(options) => run(saved, titles, options)
    :list(viewer) => list(saved, titles, viewer)
    :show(viewer, title) => show(saved, titles, Key { viewer, title })
  } catch e {
    io.report(2, "keeper: {e}")
  }
}
