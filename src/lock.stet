// Keeps a second copy off a document. The lock is a file in the document's folder in .settle, so
// it has to be taken again if she removes that.
import file_details
import io
import tasks

pub data AnotherCopy {}

pub AnotherCopy is Shown {
  fn text(self) -> LogLine { "another copy is already working on this document" }
}

pub unique type Lock {
  state: Path,
  held: io.Lock,
  presence: io.Lock?,  // on her own folder, and shared with the copies that have other documents
}

// A running copy takes its lock again within this time.
const time_to_retake = 2s

// Makes the folder `state` if it's missing.
pub fn Lock.new(state: Path) -> Lock {
  if not io.exists("{state}/lock") and is_any_copy_running() { pause(time_to_retake) }
  acquire(state)
}

fn is_any_copy_running() -> Bool {
  _alone = io.lock("./", 0s) catch e { return e.reason is :busy }
  false
}

fn acquire(state: Path) -> Lock {
  io.make_folders(state)
  held = io.lock("{state}/lock", 0s) catch io.Error { reason: :busy, .. } {
    // It's also called busy if it's removed just as it's locked.
    if not io.exists("{state}/lock") { fail io.error(state, :missing) }
    fail AnotherCopy {}
  }

  // It has copies of files that may be private. Some disks have no permissions to set.
  file_details.chmod(state, 0o700) catch e {
    if e.reason is not :denied | :unsupported { fail e }
  }

  // Some disks can't lock a folder. This only decides which of two copies is the one to exit.
  presence: io.Lock? = io.lock("./", 0s, shared: true) catch _ { none }
  Lock { state, held, presence }
}

pub fn Lock.is_held(self) -> Bool {
  file_details.metadata("{@state}/lock", true) is some(named)
    and named.is_same_file(file_details.metadata_of(@held.file))
}

// Call this before using the folder, or trusting what was found there. It may be another copy's.
pub fn Lock.check(self) {
  if not @is_held() { fail io.error(@state, :missing) }
}

pub fn Lock.retake(edit self) {
  // A new file would make her command fail, if it's still removing the old ones.
  for _ in 0..4 {
    pause(200ms)
    if not io.exists(@state) { break }
  }

  self = acquire(@state)
}

fn pause(time: Duration) {
  if tasks.sleep(time) is not :woke { fail io.error(".", :canceled) }
}
