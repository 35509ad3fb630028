// Keeps a named pipe to one reader, since two would each get some of its lines. The system drops
// these locks when a run ends, however it ends. Where one can't be had at all, nothing is refused.
import file_details
import io
import system

// Locks on the names that lead to a pipe. Each is on a hidden file beside the name, so it outlasts
// the pipe, and can be tried without opening the pipe, which would let a waiting writer go ahead.
// The files are never removed, because two runs could then lock different ones.
pub type NameLocks { held: List<LockFile> = [] }

pub fn NameLocks.new() -> NameLocks { NameLocks {} }

// Locks the names that are on this path now, and unlocks any others. Returns false if somebody else
// holds one for all of `wait`.
pub fn NameLocks.try_lock(edit self, path: Path, wait: Duration) -> Bool {
  wanted = lock_files(path)
  @held.retain(lock => wanted.any(other => other.is_same(lock)))
  for lock in take wanted {
    if @held.any(other => other.is_same(lock)) { continue }
    lock.file.lock(wait) catch e {
      if e.reason is :busy | :canceled { return false }
      continue
    }

    @held.push(lock)
  }

  true
}

type LockFile { file: io.File, stat: io.Stat }

fn LockFile.open(name: Name) -> LockFile {
  folder = system.any_path(name.folder)
  file = io.open_to_write("{folder}/.{name.last}.panels-lock", durable: false)
  LockFile { stat: file.stat(), file }
}

fn LockFile.is_same(self, other: LockFile) -> Bool { @stat.is_same_file(other.stat) }

// The pipe's own name comes first, so that runs that reach it by different links meet there.
fn lock_files(path: Path) -> List<LockFile> {
  names = names_on(path) catch _ { return [] }
  names.reversed().filter_map(name => LockFile.open(name) catch _ { none })
}

// The folder is absolute, and has no links in it.
data Name { folder: Text, last: Text }

fn Name.of(path: Str) -> Name {
  (folder, last) = match path.cut_last('/') {
    (before, some(after)) => ("{before}/", after)
    (whole, none) => (".", whole)
  }

  Name { folder: io.real_path(system.any_path(folder)), last }
}

fn Name.path(self) -> Path { system.any_path("{@folder}/{@last}") }

// Returns the name that's given, and then each one that a symbolic link leads on to.
fn names_on(path: Path) -> List<Name> {
  var names = List<Name>(), name = Name.of(path.display())
  while not names.has(name) {
    names.push(name)
    if io.stat_no_follow(name.path())?.kind != :link { break }
    target = system.decode_file_name(file_details.link_target(name.path()))
    name = Name.of(if target.starts_with("/") { target } else { "{name.folder}/{target}" })
  }

  names
}

// Locks the pipe itself until this handle is closed, which covers hard links and renames. Returns
// false if somebody else has it.
pub fn try_lock_pipe(pipe: io.File) -> Bool {
  // A handle that only reads can take only a shared lock, so it then looks for another holder.
  _ = Disk.lock(pipe.handle, 0, 1, :shared)
  Disk.is_locked(pipe.handle, 0, 1) is not :locked
}
