// Decides how many of a folder's bytes a job has written. Where that can't be told, it counts too
// few, which leaves too much promised and never too little.
import bytes { Bytes }

pub data FileId { device: Int, inode: Int }

// A file, folder or link, as a scan found it.
pub data File {
  id: FileId,
  allocated: Size,   // in bytes, so a sparse file's holes aren't included
  created: Moment?,  // not every file system says
  modified: Moment,
  changed: Moment,
  links: Int = 1,                  // how many names it has, anywhere
  folder_changed: Moment? = none,  // of the folder that this name is in, if it has other names
}

// Anyone can set `modified` to a date in the future, but only the kernel sets `changed`.
fn File.last_written(self) -> Moment { min(@modified, @changed) }

pub fn File.existed_by(self) -> Moment { @created else @last_written() }

// Giving a file a name changes both the file and the folder.
pub fn File.named_by(self) -> Moment { min(@changed, @folder_changed else @changed) }

pub fn File.was_written_after(self, time: Moment) -> Bool {
  @last_written() > time or (@created is some(created) and created > time)
}

// As a scan for a job that began at `started` finds it, which only dates what has changed since.
pub fn File.as_seen_since(self, started: Moment) -> File {
  File { ..self, created: if @changed > started { @created } else { none } }
}

// `was_alone` says that the file has been seen with no name outside the job's folder.
pub data Earlier { allocated: Size, changed: Moment, was_alone: Bool = false }

// Where a file with several names was first. If that's unknown, it was here by `named_by`, and it
// has had as many as `links` names.
pub type Origin = here | elsewhere | unknown(named_by: Moment, links: Int)

// `inherited` is how much of the file had been written when its last name elsewhere went.
pub data Verdict { origin: Origin, created: Moment?, inherited: Size? = none }

// The files that a job found in its folder, and what its wrapper made of those with names
// elsewhere. They're kept by inode alone, since a device's number may change at a restart.
// Once it `is_trimmed`, the job is dead, and `files` only has those that it wrote.
pub data Baseline {
  files: Map<Int, Earlier> = Map(),
  verdicts: Map<Int, Verdict> = Map(),
  is_trimmed: Bool = false,
}

pub Baseline is Bytes { is_saved = true }

pub fn Baseline.add(edit self, file: File) {
  was_alone = @files.get(file.id.inode)?.was_alone else false
  @files[file.id.inode] = Earlier { allocated: file.allocated, changed: file.changed, was_alone }
}

// How many of each file's names one scan has met. A rename or a link changes the file, so a name
// that moves during the scan isn't taken for two.
pub data NamesMet { counts: Map<(FileId, Moment), Int> = Map() }

// Notes an older file whose names have all been met. Returns whether the baseline changed.
pub fn Baseline.meet_name(edit self, file: File, edit met: NamesMet) -> Bool {
  edit earlier = @files.get(file.id.inode) else return false
  if earlier.was_alone { return false }
  if file.links > 1 {
    edit count = met.counts.get_or_insert((file.id, file.changed), 0)
    count += 1
    if count < file.links { return false }
  }

  earlier.was_alone = true
  true
}

// Whether the file is older than the job, and its folder had it before any other that has it now.
pub fn Baseline.had_first(self, file: File, started: Moment) -> Bool {
  @files.get(file.id.inode)?.was_alone == true and not @is_new(file, started)
}

pub fn Baseline.verdict_on(self, file: File) -> Verdict? {
  verdict = try @verdicts.get(file.id.inode)
  is_reused = file.created is some(now) and verdict.created is some(then) and now != then
  if is_reused { none } else { verdict }
}

pub fn Baseline.origin_of(self, file: File) -> Origin? { @verdict_on(file)?.origin }

// Whether the wrapper last found that the file was from elsewhere, and still had a name there.
pub fn Baseline.is_borrowed(self, file: File) -> Bool {
  @verdict_on(file) is some(Verdict { origin: :elsewhere, inherited: none, .. })
}

// An inode's number doesn't settle this. A removed file's number is soon used again, and an old
// file may be moved or linked in from elsewhere, which takes no space.
pub fn Baseline.is_new(self, file: File, started: Moment) -> Bool {
  match @files.get(file.id.inode) {
    some(earlier) => file.created is some(created) and created > max(started, earlier.changed)
    none => file.existed_by() > started
  }
}

// How much of this file was written by a job that began at `started` with this baseline.
pub fn Baseline.written(self, file: File, started: Moment) -> Size {
  claim result <= file.allocated

  // All of a new file counts.
  claim if file.created is some(created) and created > started and not @files.has(file.id.inode) {
    result == file.allocated
  }

  // Bytes that were on the disk before the job began spend none of its promise.
  claim if file.created is some(created) and created <= started {
    result == max(file.allocated - (@files.get(file.id.inode)?.allocated else file.allocated), 0)
  }

  if @is_new(file, started) { return file.allocated }
  earlier = @files.get(file.id.inode) else return 0
  max(file.allocated - earlier.allocated, 0)
}

// Whether a job that died at `since` still needs this file's entry. Some file systems report a
// write's blocks late, so it's kept for any older file that the job wrote.
pub fn Baseline.is_needed_for(self, file: File, started: Moment, since: Moment) -> Bool {
  // Without one that isn't needed, the file counts for just as much.
  claim if not result and not file.was_written_after(since) {
    every other: Baseline {
      if not other.files.has(file.id.inode) {
        other.written(file, started) == @written(file, started)
      }
    }
  }

  not file.was_written_after(since)
    and not @is_new(file, started)
    and (file.was_written_after(started) or @written(file, started) > 0)
}

// Notes an old file that has shrunk or been moved in, so that what's added to it from now on counts
// as written. Returns whether the baseline changed.
pub fn Baseline.follow(edit self, file: File, started: Moment) -> Bool {
  if @is_new(file, started) { return false }
  if @files.get(file.id.inode) is some(earlier) and earlier.allocated <= file.allocated {
    return false
  }

  @add(file)
  true
}

// The files that have been counted already, for any job.
pub type Tally { counted: Set<FileId> }

pub fn Tally.new() -> Tally { Tally { counted: Set() } }

pub fn Tally.has(self, id: FileId) -> Bool { @counted.has(id) }

// Returns `written`, or 0 if the file has been counted under another name.
pub fn Tally.count(edit self, id: FileId, written: Size) -> Size {
  claim result == if (old @counted).has(id) { 0 } else { written }
  claim if result > 0 { @counted.has(id) }
  claim every other: FileId {
    if (old @counted).has(other) { @counted.has(other) }
  }

  claim every other: FileId {
    if other != id and @counted.has(other) { (old @counted).has(other) }
  }

  // A job that merely has a link to the file leaves it for the job that wrote it.
  if written == 0 or @counted.has(id) { return 0 }
  @counted.add(id)
  written
}

data Sighting { written: Size, created: Moment? }

// What a survey's first pass counted of the files that were changing meanwhile.
pub type Changing { files: Map<FileId, Sighting> }

pub fn Changing.new() -> Changing { Changing { files: Map() } }

// A file with several names is added once for each.
pub fn Changing.add(edit self, file: File, written: Size) {
  most = max(written, @files.get(file.id)?.written else 0)
  @files[file.id] = Sighting { written: most, created: file.created }
}

pub fn Changing.total(self) -> Int { @files.values().sum(seen => seen.written) }

// How much of a file was there at both that pass and a later one, and so in between.
pub fn Changing.confirm(self, file: File, written: Size) -> Size {
  claim result <= written and result <= (@files.get(file.id)?.written else 0)

  // A file that hasn't shrunk keeps all that was seen of it, and one that replaced it gets none.
  claim if @files.get(file.id) is some(seen) and written >= seen.written {
    result == if seen.created == file.created { seen.written } else { 0 }
  }

  earlier = @files.get(file.id) else return 0
  if earlier.created == file.created { min(earlier.written, written) } else { 0 }
}
