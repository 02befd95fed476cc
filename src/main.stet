// logmask --list FILE --logs FOLDER --copies FOLDER --state FOLDER [--match GLOB]
//         [--forget-removed] [--last-four]
//
// There's nothing to do at exit, so a signal simply ends the program. An ending that's held back
// stays so, since the log's next write may still make a secret of it.
import cli
import glob
import io
import ./archive { Archive }
import ./folders { Folders, Paths }
import ./masked_copy { MaskedCopy }
import ./runner
import ./watched_list { ListOptions, WatchedList }

// The claims in `round` say when a copy may be added to, and nothing goes around them.
claim never uses MaskedCopy.write except [runner.Runner.round]

claim never uses files except [
  files.read,
  io.File.sync,
  io.Folder.sync,
  io.sync_parent,
  Folders.open,
  WatchedList.remember,
  Archive.open,
  Archive.append,
  Archive.save,
  MaskedCopy.check,
  MaskedCopy.write,
  masked_copy.withdraw,
]

// Keeps masked copies of growing logs.
data Options {
  list: cli.File,           // the masking list
  logs: cli.File,           // the folder of logs to follow
  copies: cli.File,         // the folder to share, which gets a copy of each log
  state: cli.File,          // a private folder, for the key and the unmasked text
  pattern: Text = "*.log",  // which names are logs
  forgets_removed: Bool,    // unmask the entries that are no longer in the list
  shows_last_four: Bool,    // follow a card's stand-in with its last four digits, as in [ends:1881]
}

Options is cli.Cli {
  list as "--list FILE"
  logs as "--logs FOLDER"
  copies as "--copies FOLDER"
  state as "--state FOLDER"
  pattern as "--match GLOB"
  forgets_removed as "--forget-removed"
  shows_last_four as "--last-four"
}

fn main() -> u8 {
  options = cli.read<Options>("logmask") catch e { return cli.report(e) }
  pattern = glob.Pattern.read(options.pattern, glob.Options {}) catch e {
    return io.report(2, "logmask: --match: {e}")
  }

  paths = Paths {
    list: options.list.path(),
    logs: options.logs.path(),
    copies: options.copies.path(),
    state: options.state.path(),
  }

  list_options = ListOptions {
    forgets_removed: options.forgets_removed,
    shows_last_four: options.shows_last_four,
  }

  runner.run(paths, pattern, list_options) catch e { return io.report(1, "logmask: {e}") }

  0
}
