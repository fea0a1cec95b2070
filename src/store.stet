// The results folder. The decisions are saved there as they're made, and the two lists on request.
import error
import file_details
import io
import json
import ./day { Day }
import ./decisions { Decisions }
import ./results { Lists }

// The lock is kept apart from the Store, which is copied for each key and timer.
shared port FolderLock = LockHolder { hold, is_on }
default FolderLock = LockHolder {}

type LockHolder { lock: io.Lock? = none }

fn LockHolder.hold(edit self, take lock: io.Lock?) { @lock = lock }

fn LockHolder.is_on(self, folder: Path) -> Bool fails io.Error {
  @lock is some(lock)
    and file_details.metadata(folder, follow: true) is some(there)
    and there.is_same_file(file_details.metadata_of(lock.file))
}

pub type Store {
  folder: Path,
  // The decisions that were last loaded or saved, and whether the file is thought to hold them.
  saved: Frozen<Decisions>,
  is_current: Bool = false,
}

pub fn Store.new(take folder: Path) -> Store { Store { folder, saved: Frozen.of(Decisions.new()) } }

pub fn Store.lock(self) { FolderLock.hold(make_and_lock(@folder)) }

// Fails if another monitor has the folder, since each would undo the other's saves.
fn make_and_lock(folder: Path) -> io.Lock {
  io.make_folders(folder)
  io.lock("{folder}/", 0s) catch io.Error { reason: :busy, .. } {
    fail error.other("another monitor is using that folder")
  }
}

// A lock stays with a folder that's removed or moved away, so this locks the one that has its name
// now. Another monitor may have come and gone there, and its decisions mustn't be lost.
fn Store.renew_lock(self) {
  if FolderLock.is_on(@folder) { return }
  FolderLock.hold(none)
  renewed = make_and_lock(@folder)
  if read_decisions(@folder) is some(found) and found != @saved.value and found != Decisions.new() {
    fail error.other("the results folder now has other decisions, so move it away")
  }

  FolderLock.hold(renewed)
}

// Whether saving would replace this file, as it would if the list for retakes were the roster.
pub fn Store.would_replace(self, path: Path) -> Bool {
  for name in ["decisions.json", "matches.csv", "retakes.csv"] {
    if io.is_same_file(path, "{@folder}/{name}") { return true }
  }

  false
}

pub fn Store.load(edit self) -> Decisions {
  if read_decisions(@folder) is some(found) { (@saved, @is_current) = (Frozen.of(found), true) }
  @saved.value
}

fn read_decisions(folder: Path) -> Decisions? {
  if not io.exists("{folder}/decisions.json") {
    // The decisions are always saved first, so they've been lost, and a save would wipe the
    // matches.
    if io.exists("{folder}/matches.csv") {
      fail error.other("decisions.json is missing, so put it back or move matches.csv away")
    }

    return none
  }

  decisions.decode(io.read("{folder}/decisions.json"))
}

pub fn Store.save_decisions(edit self, decided: Decisions) {
  claim before io.save(_, contents, _) { json.spells(contents, decided) }
  claim before io.save(_, _, _) { Store.renew_lock returned _ }

  // A save is only skipped if the same decisions were the last to be loaded or saved.
  claim if succeeds {
    @is_current
      and @saved.value == decided
      and (io.save returned _ or (old @is_current and old @saved.value == decided))
  } else {
    not @is_current
  }

  if @is_current and @saved.value == decided { return }
  @is_current = false
  @renew_lock()
  io.save("{@folder}/decisions.json", json.encode(decided))
  (@saved, @is_current) = (Frozen.of(decided), true)
}

// Returns the lists that it saved. The decisions go first, so that the lists can be made again.
pub fn Store.save_all(edit self, today: Day) -> Lists {
  // Somebody may have removed the file, or the whole folder, since it was saved.
  @is_current = false
  @save_decisions(today.decisions)
  lists = results.lists(today)
  io.save("{@folder}/matches.csv", lists.matches_csv)

  // This one is for the school office, and Excel needs the mark to read accented names.
  io.save("{@folder}/retakes.csv", "\u{feff}{lists.retakes_csv}")
  lists
}

// What's saved is what the next run reads.
pub proof fn decisions_read_back(decided: Decisions) {
  claim decisions.decode(json.encode(decided)) == decided
}
