import ./ledger { Request, Space }

test "used, left, promised and available space are kept apart" {
  volume = Volume { pool: "8:1", mount_point: "/data" }
  empty = Survey { space: Space { total: 1000, used: 0, free: 1000 }, written: Map() }
  var book = Ledger.new()
  book.margin = 50
  for name in ["a", "b"] {
    _ = book.admit(
      Request { name, folder: "/data/{name}", volume, peak: 300 },
      empty,
      Moment.epoch(),
    )
  }

  book.mark_dead(2, Moment.epoch())
  survey = Survey {
    space: Space { total: 1000, used: 400, free: 600 },
    written: Map.of_pairs([(1, 100), (2, 70)]),
  }

  expect render(book, [DiskReport { volume, jobs: book.jobs, survey }], :bytes).lines() == [
    "DISK   USED  LEFT BY DEAD  PROMISED  MARGIN  AVAILABLE",
    "/data   330            70       200      50        350",
    "",
    "JOB  STATE    PEAK  WRITTEN  PROMISED  NAME  FOLDER",
    "1    running   300      100       200  a     /data/a",
    "2    dead      300       70         0  b     /data/b",
  ]
}
