// Sets up the folders that the program writes in, and refuses ones where it could do harm.
import error
import io
import ./masked_copy
import ./stand_ins

pub data Paths { list: Path, logs: Path, copies: Path, state: Path }

pub fn Paths.archives(self) -> Path { "{@state}/logs" }

pub fn Paths.remembered(self) -> Path { "{@state}/remembered-entries" }

// While this is held, no other run can use the same copies or state.
pub type Folders { pub copies: io.Folder, pub key: stand_ins.Key, locks: List<io.Lock> }

pub fn Folders.open(paths: Paths) -> Folders {
  // A start can't remove or replace the key, or put anything in a copy.
  claim never uses files except [
    files.read,
    io.make_private_folders,
    io.Folder.open_or_create,
    io.Folder.make_folders,
    io.lock,
    load_key,
  ]

  check_apart(paths)
  _ = io.Folder.open_to_read(paths.logs)
  io.make_private_folders(paths.state)
  state_lock = lock(paths.state)
  io.make_private_folders(paths.archives())

  copies = io.Folder.open_or_create(paths.copies)
  copies_lock = lock(paths.copies)

  // A copy replaces any file of its name, so a slip such as swapping --logs and --copies would
  // destroy the logs. The drafts folder marks the folder as this program's.
  if not copies.exists(masked_copy.drafts) {
    error.check(copies.list_names().is_empty(), "--copies has to be an empty folder the first time")
    masked_copy.make_drafts_folder(copies)
  }

  Folders { copies, key: load_key(paths), locks: [state_lock, copies_lock] }
}

fn check_apart(paths: Paths) {
  for private in [paths.list, paths.logs, paths.state] {
    error.check(
      not io.is_within(private, paths.copies),
      "--list, --logs and --state can't be in --copies, which is shared",
    )
  }

  for other in [paths.logs, paths.copies] {
    error.check(not io.is_within(other, paths.state), "--logs and --copies can't be in --state")
  }
}

fn lock(folder: Path) -> io.Lock {
  io.lock("{folder}/", 0s) catch io.Error { reason: :busy, .. } {
    fail error.other("another logmask is using {folder.display()}")
  }
}

fn load_key(paths: Paths) -> stand_ins.Key {
  // A new key is all random, and never takes the place of another.
  claim before io.save_new_private(_, key, _) { last Random.bytes(32) returned key }
  claim never uses files except [files.read, io.save_new_private]

  // The key that's used is the one on disk, so the next run gets it too.
  claim if succeeds { last io.read returned saved and result == saved }

  path: Path = "{paths.state}/key"
  if not io.exists(path) {
    error.check(
      io.list_names(paths.archives()).is_empty(),
      "the key is missing from --state, and a new one would change every stand-in",
    )
    io.save_new_private(path, Random.bytes(stand_ins.key_size))
  }

  stand_ins.Key.of(io.read(path)) else fail error.other("the key in --state is damaged")
}
