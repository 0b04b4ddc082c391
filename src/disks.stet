// Asks the kernel about disks and the files on them. Nothing here changes a file.
import file_details
import file_trees
import io
import system
import unix
import ./growth { File, FileId }
import ./ledger { Space, Volume }

// File times come from a clock that may be a tick behind, which is at most 10 ms.
pub const file_clock_lag = 20ms

// Other jobs' folders come from the record, and may be anywhere.
fn path_of(folder: Str) -> Path { system.any_path(folder) }

pub fn real_path(path: Path) -> Text {
  match Disk.real_path(path) {
    :ok(real) => real
    :failed(reason) => fail io.error(path, reason)
  }
}

pub fn id_of(path: Path) -> FileId? {
  found = try io.stat(path)
  FileId { device: found.device, inode: found.inode }
}

pub fn space(volume: Volume) -> Space {
  path = path_of(volume.mount_point)
  match FileInfo.disk_space(path) {
    :ok(disk) => Space { total: disk.total, used: disk.total - disk.free, free: disk.available }
    :failed(reason) => fail io.error(path, reason)
  }
}

// `folder` has to be a real path.
pub fn volume_of(folder: Str) -> Volume {
  opened = io.Folder.open_to_read(path_of(folder))
  device = file_details.metadata_of(opened).device
  Volume {
    pool: mounted_pool(opened) else device_name(device),
    mount_point: highest_on_device(folder, device),
  }
}

// Makes a real path that was on `volume`, if it has gone since. Returns whether it had.
pub fn restore_folder(folder: Str, volume: Volume) -> Bool {
  var nearest = folder
  while not io.exists(path_of(nearest)) { nearest = parent_of(nearest) else break }
  if nearest == folder { return false }

  // If its disk was unmounted, the job would write on one where it was promised nothing.
  if volume_of(real_path(path_of(nearest))).pool != volume.pool {
    fail io.error(path_of(folder), :missing)
  }

  io.make_folders(path_of(folder))
  true
}

fn parent_of(folder: Str) -> Str? {
  (above, some(_)) = folder.cut_last('/') else return none
  if folder == "/" { none } else if above.is_empty() { "/" } else { above }
}

fn highest_on_device(folder: Str, device: Int) -> Text {
  var highest = folder
  while parent_of(highest) is some(parent) {
    if io.stat(path_of(parent))?.device != device { break }
    highest = parent
  }

  highest
}

// Returns none if the system doesn't list the folder's mount, as in a chroot.
fn mounted_pool(folder: io.Folder) -> Text? {
  :ok(identity) = FileInfo.id_of(folder.handle) else return none
  mounts = io.read("/proc/self/mountinfo") catch io.Error { reason: :missing, .. } { return none }
  pool_in(mounts.utf8_lossy(), identity.mount)
}

// Btrfs subvolumes and ZFS datasets each have a device number of their own, but share their free
// space. The mount table gives all subvolumes one number, and names a dataset's pool.
fn pool_in(mountinfo: Str, mount: Int) -> Text? {
  lines = mountinfo.lines()
  line = try lines.first_where(line => line.starts_with("{mount} "))
  if line.cut_text(" - zfs ").1 is some(source) { return "zfs:{source.cut(' ').0.cut('/').0}" }
  try line.split(' ').get(2)
}

// A device number as the mount table writes it.
fn device_name(device: Int) -> Text {
  major = (device >> 8) & 0xfff
  minor = (device & 0xff) | ((device >> 12) & 0xfff00)
  "{major}:{minor}"
}

// Visits `folder` and everything in it, without following a link or entering another disk. It goes
// on past what can't be read, and returns the first such failure.
//
// A creation time costs an open, so it's only fetched for what has changed after `changed_after`.
// If the folder `except` is below `folder`, it's left out.
pub fn scan(folder: Str, changed_after: Moment?, except: FileId?, visit: fn(File)) -> io.Error? {
  var device: Int? = none, skipped: io.Error? = none
  file_trees.walk(path_of(folder), entry => {
    found = examine(entry) catch e {
      if skipped is none and e.reason is not :missing { skipped = e }
      return :skip
    }

    metadata = found else return :skip
    id = FileId { device: metadata.device, inode: metadata.inode }
    if device is not none and id == except { return :skip }
    if device is none { device = metadata.device }
    if metadata.kind is :folder and metadata.device != device { return :skip }
    changed = metadata.changed.moment()
    is_recent = changed_after is some(time) and changed > time
    links = if metadata.kind is :folder { 1 } else { metadata.links }
    visit(File {
      id,
      allocated: metadata.blocks * 512,
      created: if is_recent { creation_time(entry, metadata) } else { none },
      modified: metadata.modified.moment(),
      changed,
      links,
      folder_changed: if is_recent and links > 1 { folder_change_time(entry) } else { none },
    })

    :enter
  })

  skipped
}

fn examine(entry: file_trees.WalkEntry) -> unix.Metadata? {
  match entry.event {
    :found(_) => file_trees.metadata_of(entry)
    :failed(reason) => fail file_trees.error_at(entry, reason)
    :leaving(..) => none
  }
}

// Returns none if the time can't be had, which callers have to allow for on any file system.
fn creation_time(entry: file_trees.WalkEntry, metadata: unix.Metadata) -> Moment? {
  if metadata.kind is not :file | :folder { return none }
  file = try (file_trees.open_entry(entry) catch _ { return none })

  // The name may have passed to another file since it was examined.
  :ok(opened) = FileInfo.stat_of(file.handle) else return none
  if not opened.is_same_file(metadata) { return none }
  :ok(identity) = FileInfo.id_of(file.handle) else return none
  system.FileTime.from_nanos(try identity.created).moment()
}

fn folder_change_time(entry: file_trees.WalkEntry) -> Moment? {
  :ok(folder) = FileInfo.stat_of(entry.folder) else return none
  folder.changed.moment()
}
