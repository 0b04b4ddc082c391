import ./ledger { Request, Space }

test "used, left, promised and available space are kept apart" {
  volume = Volume { pool: "8:1", mount_point: "/data" }
  empty = Survey { space: Space { total: 1000, used: 0, free: 1000 }, written: Map() }
  var book = Ledger.new()
  book.margin = 50
  for name in ["a", "b"] {
    _ = book.admit(
      Request { name, folder: "/data/{name}", volume, peak: 300 },
      empty,
      Moment.epoch(),
    )
  }

  book.mark_dead(2, Moment.epoch())
  survey = Survey {
    space: Space { total: 1000, used: 400, free: 600 },
    written: Map.of_pairs([(1, 100), (2, 70)]),
  }

  expect render(book, [DiskReport { volume, jobs: book.jobs, survey }], :bytes, Moment.epoch())
      .lines()
    == [
      "DISK   USED  LEFT BY DEAD  PROMISED  MARGIN  AVAILABLE",
      "/data   330            70       200      50        350",
      "",
      "JOB  STATE    PEAK  WRITTEN  PROMISED  NAME  FOLDER",
      "1    running   300      100       200  a     /data/a",
      "2    dead      300       70         0  b     /data/b",
    ]
}

test "the line comes last, with how long each job has waited and why" {
  volume = Volume { pool: "8:1", mount_point: "/srv" }
  survey = Survey { space: Space { total: 1 << 30, used: 0, free: 250 << 20 }, written: Map() }
  start = Moment.epoch()
  var book = Ledger.new()
  book.margin = 0
  _ = book.admit(Request { name: "a", folder: "/srv/a", volume, peak: 100 << 20 }, survey, start)
  _ = book.join(Request { name: "orders", folder: "/srv/orders", volume, peak: 200 << 20 }, start)
  _ = book.join(
    Request { name: "users", folder: "/srv/users", volume, peak: 80 << 20 },
    start + 71s,
  )
  reports = [DiskReport { volume, jobs: book.jobs, survey }]
  expect render(book, reports, :rounded, start + 75s).lines() == [
    "DISK  USED  LEFT BY DEAD   PROMISED  MARGIN  AVAILABLE",
    "/srv   0 B           0 B  100.0 MiB     0 B  150.0 MiB",
    "",
    "JOB  STATE         PEAK  WRITTEN   PROMISED  NAME  FOLDER",
    "1    running  100.0 MiB      0 B  100.0 MiB  a     /srv/a",
    "",
    "JOB       SIZE   WAITED  WHY   NAME    FOLDER",
    "2    200.0 MiB  0:01:15  room  orders  /srv/orders",
    "3     80.0 MiB  0:00:04  turn  users   /srv/users",
  ]

  expect render(book, reports, :bytes, start).lines().last()
    == "3     83886080  0:00:00  turn  users   /srv/users"
}
