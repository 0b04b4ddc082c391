// Decides whose a file is when it has several names. A file doesn't say who wrote it, so it goes to
// the job whose folder had it first.
import ./growth { Baseline, File, FileId, Origin, Tally, Verdict }

// What a job's wrapper remembers of its previous look at the folder. A file that's dated between
// `began` and `ended` may or may not have been there to see. `own_empty` are the job's new files
// that had nothing to count yet.
pub data PreviousLook { began: Moment, ended: Moment, own: Tally, own_empty: Set<FileId> = Set() }

pub fn PreviousLook.none_since(started: Moment) -> PreviousLook {
  PreviousLook { began: started, ended: started, own: Tally.new() }
}

fn PreviousLook.counted(self, file: File) -> Bool {
  (@own.has(file.id) or @own_empty.has(file.id))
    and not (file.created is some(created) and created > @ended)
}

// A file, with all the names that it has in one job's folder. One of them was there by `named_by`.
pub data Linked { file: File, written: Size, names_here: Int, named_by: Moment }

fn Linked.has_names_elsewhere(self) -> Bool { @names_here < @file.links }

// A link changes the file, so the second test rules out one that was made in the same clock tick.
fn Linked.was_created_here(self) -> Bool {
  @file.created is some(created) and @named_by <= created and @named_by < @file.changed
}

// `baseline` is of a job that began at `started`.
pub fn Linked.origin(self, baseline: Baseline, started: Moment, previous: PreviousLook) -> Origin {
  // A file that was linked in never becomes the job's own, even once its other names are gone.
  claim if baseline.origin_of(@file) is some(settled) {
    (result is :here) == (settled is :here) and (settled is not :elsewhere or result is :elsewhere)
  }

  // Nor is a file known to be the job's own when it first turns up, with a name that's newer than
  // the file and others elsewhere.
  claim if baseline.origin_of(@file) is none
      and baseline.files.get(@file.id.inode)?.was_alone != true
      and not previous.own.has(@file.id)
      and not previous.own_empty.has(@file.id)
      and @names_here < @file.links
      and @named_by > (@file.created else @file.changed - 1ms) {
    result is not :here
  }

  // A file whose names are all in the folder is the job's own.
  claim if baseline.origin_of(@file) is none and @names_here >= @file.links { result is :here }

  // So is an older file that was seen that way, whatever names it has been given since.
  claim if baseline.origin_of(@file) is none
      and baseline.files.get(@file.id.inode)?.was_alone == true
      and (@file.created else started) <= started {
    result is :here
  }

  match baseline.origin_of(@file) {
    // The name that has gone may have been the writer's.
    some(:unknown(_, links)) if @file.links < links => return :elsewhere
    some(:unknown(named_by, _)) => return :unknown(named_by, @file.links)
    some(settled) => return settled
    none => {}
  }

  if not @has_names_elsewhere() or @was_created_here() or previous.counted(@file) { return :here }
  if baseline.had_first(@file, started) { return :here }
  if started < @file.existed_by() < previous.began {
    :elsewhere
  } else {
    :unknown(@named_by, @file.links)
  }
}

// Whether the file has just turned up, is newer than the job and wasn't seen to come from
// elsewhere. If so, it's the job's, unless another running job has it too.
pub fn Linked.is_unclaimed(
  self,
  baseline: Baseline,
  started: Moment,
  previous: PreviousLook,
) -> Bool {
  baseline.origin_of(@file) is none
    and baseline.is_new(@file, started)
    and @origin(baseline, started, previous) is :unknown(..)
}

// Returns none while the file has names elsewhere.
fn Linked.inherited(self, baseline: Baseline) -> Size? {
  if @has_names_elsewhere() { return none }
  min(baseline.verdict_on(@file)?.inherited else @written, @written)
}

// How much of the file the job surely wrote.
pub fn Linked.credit(self, origin: Origin, baseline: Baseline) -> Size {
  claim result <= @written and (origin is not :here or result == @written)

  // Another's file counts for nothing until the wrapper has seen it with no name elsewhere.
  claim if origin is not :here and result > 0 {
    @names_here >= @file.links and baseline.verdict_on(@file)?.inherited is not none
  }

  if origin is :here { @written } else { @written - (@inherited(baseline) else @written) }
}

// Returns none if a later look would come to the same answer without it.
pub fn Linked.verdict(self, origin: Origin, baseline: Baseline) -> Verdict? {
  if @written == 0 or (origin is :here and not @has_names_elsewhere()) { return none }
  Verdict { origin, created: @file.created, inherited: @inherited(baseline) }
}

// The files that one scan can't count until it has met all their names.
pub type LinkedFiles { pub readonly by_id: Map<FileId, Linked> }

pub fn LinkedFiles.new() -> LinkedFiles { LinkedFiles { by_id: Map() } }

// Returns false for a file that can be counted at once.
pub fn LinkedFiles.set_aside(edit self, file: File, written: Size, baseline: Baseline) -> Bool {
  if file.links <= 1 and baseline.origin_of(file) is none { return false }
  earlier = @by_id.get(file.id)
  names_here = (earlier?.names_here else 0) + 1
  named_by = min(earlier?.named_by else file.named_by(), file.named_by())
  @by_id[file.id] = Linked { file, written, names_here, named_by }
  true
}

// Settles who is credited with files of unknown origin, each given with a running job that has it.
// If those jobs have all of a file's names then one of them wrote it, so it's counted while they
// all run, for the one whose name seems oldest. Any other may be a stranger's, and isn't counted.
pub fn award(unsure: [(Int, Linked)]) -> List<(Int, Linked)> {
  var awarded = List<(Int, Linked)>()
  for _, holders in unsure.group_by(((_, linked)) => linked.file.id) {
    names = holders.sum(((_, linked)) => linked.names_here)
    if holders.size < 2 or holders.any(((_, linked)) => names < linked.file.links) { continue }
    if holders.min_by(((_, linked)) => linked.named_by) is some(first) { awarded.push(first) }
  }

  awarded
}
