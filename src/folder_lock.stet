// Keeps a second copy of the program out of the data folder, where it would save over this one's
// work.
import file_details
import io
import ./report { Failure }

// The lock has a port of its own, because the interface copies its state and a lock can't be
// copied.
pub shared port HeldLock = LockHolder { hold, is_on }

// `folder` is the locked folder's device and inode, which no other can have while it's held.
data FolderLock { lock: io.Lock, folder: (Int, Int) }

pub type LockHolder { held: FolderLock? }

pub fn LockHolder.new() -> LockHolder { LockHolder { held: none } }

fn LockHolder.hold(edit self, take lock: FolderLock) { @held = lock }

fn LockHolder.is_on(self, folder: (Int, Int)) -> Bool { @held?.folder == folder }

// Makes the folder if it's missing, and locks it in place of any that was locked before.
pub fn lock(folder: Path) {
  claim never uses files except [files.read, io.make_private_folders, io.lock]
  claim if succeeds { io.lock returned _ }

  io.make_private_folders(folder)
  taken = io.lock("{folder}/", 0s) catch io.Error { reason: :busy, .. } { fail InUse {} }
  details = file_details.metadata_of(taken.file)
  HeldLock.hold(FolderLock { lock: taken, folder: (details.device, details.inode) })
}

pub fn lock_at_start(folder: Path) {
  lock(folder) catch InUse(_) {
    fail Failure { message: "it's already running, so close that copy first" }
  }
}

// A lock goes with its folder when that's moved, so it may no longer be on the one with this name.
pub fn is_held(folder: Path) -> Bool {
  io.stat(folder) is some(found) and HeldLock.is_on((found.device, found.inode))
}

pub data InUse {}

pub InUse is Shown {
  fn text(self) -> LogLine { "another copy is using the data folder" }
}
