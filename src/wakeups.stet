// Waits until a log or the masking list may have changed.
//
// An event only ends the wait early, since each round looks at everything afresh. So it does no
// harm to miss one, or to have no watches at all, as on a network disk.
import tasks
import unix { Watch, Watcher }

const longest_wait = 500ms

// Each round syncs the archives that grew, so a busy log's writes are taken in batches.
const shortest_wait = 50ms

pub type Wakeups { watcher: Watcher? }

pub fn Wakeups.new() -> Wakeups {
  match Watch.open() {
    :ok(watcher) => Wakeups { watcher }
    :failed(cause) => {
      Log.line("can't watch for changes, so looking every {longest_wait}: {cause}")
      Wakeups { watcher: none }
    }
  }
}

// A watch follows a file and not its name, so this is repeated in case the file has been replaced.
pub fn Wakeups.watch(self, path: Path) {
  if @watcher is some(watcher) { _ = Watch.add(watcher, path) }
}

pub fn Wakeups.wait(self) {
  _ = tasks.sleep(shortest_wait)
  rest = longest_wait - shortest_wait
  if @watcher is some(watcher) {
    _ = tasks.limit_waits(rest, () => Watch.read(watcher))
  } else {
    _ = tasks.sleep(rest)
  }
}
