// keeper list VIEWER --catalog FILE --store FOLDER
// keeper show VIEWER TITLE --catalog FILE --store FOLDER
import cli
import io
import ./catalog { Catalog }
import ./history { History }
import ./ids { Id }
import ./reports { Key }
import ./store { Store }
import ./views

// Keeps each viewer's Continue Watching list.
data Keeper {
  catalog: cli.File,  // the titles and their episodes, as JSON
  store: cli.File,    // where the histories are saved
  command: Command,
}

type Command =
  | list(viewer: Id)             // print a viewer's Continue Watching list
  | show(viewer: Id, title: Id)  // print what a viewer has watched of a title

Keeper is cli.Cli {
  catalog as "--catalog FILE", store as "--store FOLDER", command as "COMMAND"
}

// A mistyped folder would otherwise look like a viewer who has watched nothing.
fn check_exists(saved: Store) {
  if not io.exists(saved.folder) { fail io.error(saved.folder, :missing) }
}

// A damaged history is reported, and doesn't hide the viewer's other titles.
fn list(saved: Store, titles: Catalog, viewer: Id) -> u8 {
  check_exists(saved)
  var histories = List<(catalog.Title, History)>(), exit_code: u8 = 0
  for id in saved.titles(viewer) {
    title = titles.title(id) else continue
    history = saved.load(Key { viewer, title: id }) catch e {
      exit_code = io.report(1, "keeper: {e}")
      continue
    }

    histories.push((title, history))
  }

  for line in views.list_lines(histories) { Console.print(line) }
  exit_code
}

fn show(saved: Store, titles: Catalog, key: Key) -> u8 {
  check_exists(saved)
  title =
    titles.title(key.title) else return io.report(2, "keeper: {key.title} isn't in the catalog")
  history = saved.load(key) catch e { return io.report(1, "keeper: {e}") }
  for line in views.episode_lines(title, history) { Console.print(line) }
  0
}

fn main() -> u8 {
  keeper = cli.read<Keeper>("keeper") catch e { return cli.report(e) }
  titles = catalog.parse(io.read(keeper.catalog.path())) catch e {
    return io.report(2, "keeper: the catalog: {e}")
  }

  saved = Store { folder: keeper.store.path() }
  match keeper.command {
    :list(viewer) => list(saved, titles, viewer)
    :show(viewer, title) => show(saved, titles, Key { viewer, title })
  } catch e {
    io.report(2, "keeper: {e}")
  }
}
