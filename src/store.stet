// The results folder. The decisions are saved there as they're made, and the two lists on request.
import error
import io
import json
import ./day { Day }
import ./decisions { Decisions }
import ./results { Lists }

// `saved` is what the file of decisions last held. That isn't known after a save has failed.
pub type Store { folder: Path, saved: Frozen<Decisions>? = none }

pub fn Store.new(take folder: Path) -> Store { Store { folder } }

// Fails with `busy` if another monitor has the folder, since each would undo the other's saves.
pub fn Store.lock(self) -> io.Lock {
  io.make_folders(@folder)
  io.lock("{@folder}/", 0s)
}

// Whether saving would replace this file, as it would if the list for retakes were the roster.
pub fn Store.would_replace(self, path: Path) -> Bool {
  for name in ["decisions.json", "matches.csv", "retakes.csv"] {
    if io.is_same_file(path, "{@folder}/{name}") { return true }
  }

  false
}

pub fn Store.load(edit self) -> Decisions {
  if not io.exists("{@folder}/decisions.json") {
    // The decisions are always saved first, so they've been lost, and a save would wipe the
    // matches.
    if io.exists("{@folder}/matches.csv") {
      fail error.other("decisions.json is missing, so put it back or move matches.csv away")
    }

    return Decisions.new()
  }

  loaded = decisions.decode(io.read("{@folder}/decisions.json"))
  @saved = Frozen.of(loaded)
  loaded
}

pub fn Store.save_decisions(edit self, decided: Decisions) {
  claim before io.save(_, contents, _) { json.spells(contents, decided) }

  // A save is only skipped if the same decisions were the last to be loaded or saved.
  claim if succeeds {
    @saved is some(now)
      and now.value == decided
      and (io.save returned _ or (old @saved is some(was) and was.value == decided))
  } else {
    @saved is none
  }

  if @saved is some(saved) and saved.value == decided { return }
  @saved = none
  io.save("{@folder}/decisions.json", json.encode(decided))
  @saved = Frozen.of(decided)
}

// Returns the lists that it saved. The decisions go first, so that the lists can be made again.
pub fn Store.save_all(edit self, today: Day) -> Lists {
  @saved = none  // Somebody may have removed the file, or the whole folder, since it was saved.
  @save_decisions(today.decisions)
  lists = results.lists(today)
  io.save("{@folder}/matches.csv", lists.matches_csv)

  // This one is for the school office, and Excel needs the mark to read accented names.
  io.save("{@folder}/retakes.csv", "\u{feff}{lists.retakes_csv}")
  lists
}

// What's saved is what the next run reads.
pub proof fn decisions_read_back(decided: Decisions) {
  claim decisions.decode(json.encode(decided)) == decided
}
