// Compares the names of folders, which are absolute and have their links resolved.

// Whether `path` is `folder` or is below it. It's said byte by byte, apart from the code's version.
pub spec fn lies_in(path: [u8], folder: [u8]) -> Bool {
  (folder.size == 1 and folder[0] == '/')
    or (folder.size <= path.size
      and (every at in 0..folder.size { path[at] == folder[at] })
      and (path.size == folder.size or path[folder.size] == '/'))
}

pub spec fn are_apart(a: [u8], b: [u8]) -> Bool { not lies_in(a, b) and not lies_in(b, a) }

// So no file's name is in two folders that are apart.
pub proof fn nothing_lies_in_both(a: [u8], b: [u8], path: [u8]) {
  require are_apart(a, b)
  claim not (lies_in(path, a) and lies_in(path, b))
}

fn is_within(inner: Str, outer: Str) -> Bool {
  claim result == lies_in(inner.bytes, outer.bytes)

  outer == "/" or inner == outer or inner.starts_with("{outer}/")
}

pub fn overlap(a: Str, b: Str) -> Bool {
  claim result == not are_apart(a.bytes, b.bytes)

  is_within(a, b) or is_within(b, a)
}

expect overlap("/data/out", each("/", "/data", "/data/out", "/data/out/part"))
expect not overlap("/data/out", each("/dat", "/data/ou", "/data/out2", "/data/in", "/out"))
