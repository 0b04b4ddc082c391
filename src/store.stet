// Keeps the ledger in a folder that all the jobs share. A lock on that folder guards it.
import io
import json
import settings
import ./ledger { Ledger }

pub type Store { pub readonly folder: Path }

pub data Damaged { path: Text }

// XDG_STATE_HOME is ignored on purpose. Cron and a login shell often disagree about it, and their
// jobs would then not see each other's promises.
pub fn Store.open() -> Store {
  folder = settings.path("DISKPROMISE_DIR")
    else settings.path("HOME/.local/state/diskpromise")
    else fail settings.invalid("DISKPROMISE_DIR", "it has to be set if HOME isn't")
  io.make_folders(folder)
  Store { folder }
}

pub fn Store.read(self) -> Ledger {
  _lock = io.lock("{@folder}/")
  @load()
}

// The only way to change the record. Nobody else can read or change it while `f` runs, and nothing
// is saved if `f` fails.
pub fn Store.change<T: Owned, E>(self, f: fn(edit Ledger) -> T fails E) -> T {
  _lock = io.lock("{@folder}/")
  before = @load()
  var after = copy before
  answer = f(edit after)
  io.save(@ledger_path(), json.encode(after))
  answer
}

fn Store.ledger_path(self) -> Path { "{@folder}/ledger.json" }

fn Store.load(self) -> Ledger {
  saved = io.read(@ledger_path()) catch io.Error { reason: :missing, .. } { return Ledger.new() }
  json.decode_saved<Ledger>(saved) catch _ { fail Damaged { path: @ledger_path().display() } }
}
