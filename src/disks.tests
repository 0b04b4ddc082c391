import system { FakeDisk }

const mountinfo = """
  3 2 254:0 / / rw,relatime - ext4 /dev/vda rw
  31 3 0:40 /home /home rw shared:1 - btrfs /dev/vdb rw,subvol=/home
  32 3 0:40 /srv /srv rw shared:2 - btrfs /dev/vdb rw,subvol=/srv
  33 3 0:51 / /tank rw - zfs tank rw
  34 3 0:52 / /tank/my\\040exports rw - zfs tank/exports rw
  """

test "mounts that share their free space are one pool" {
  expect pool_in(mountinfo, 3) == "254:0"
  expect pool_in(mountinfo, each(31, 32)) == "0:40"
  expect pool_in(mountinfo, each(33, 34)) == "zfs:tank"
  expect pool_in(mountinfo, 2) is none
}

expect device_name(65024) == "254:0"
expect device_name(0x10002c) == "0:300"

fn sample_disk() -> FakeDisk {
  var disk = FakeDisk.new()
  for (path, blocks) in [("/out/a", 2), ("/out/sub/b", 3), ("/out/mounted/c", 4), ("/other/d", 5)] {
    disk.write_file(path, List.filled(blocks * 4096, u8(1)))
  }

  disk.mount("/out/mounted")
  disk
}

with Fs, Disk, FileInfo, FileControl = sample_disk()

// The sizes of the sample's files that a scan meets, in blocks.
fn scan_sample() -> (List<Int>, io.Error?) {
  var blocks = List<Int>()
  skipped = scan("/out", none, none, file => if file.allocated > 4096 {
    blocks.push(file.allocated / 4096)
  })

  (blocks, skipped)
}

test "a scan follows no link and enters no other disk" {
  file_details.make_symlink("/other", "/out/link")
  expect scan_sample() is ([2, 3], none)
}

test "a scan goes on past a folder that it can't read, and says so" {
  io.save("/out/z", List.filled(6 * 4096, u8(1)))
  file_details.chmod("/out/sub", 0)
  expect scan_sample() is ([2, 6], some(io.Error { reason: :denied, .. }))
}

test "a folder's volume is the mount that it's on" {
  expect volume_of("/out/sub") == volume_of("/other")
  expect volume_of("/out/sub").mount_point == "/"
  expect volume_of("/out/mounted").mount_point == "/out/mounted"
  expect volume_of("/out/mounted").pool != volume_of("/out").pool
}

test "a relative folder, as a damaged record may have, doesn't hang the search for its mount" {
  expect volume_of(".").mount_point == "."
}
