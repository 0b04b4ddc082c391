# Reviews

## 2027-01-07, at 82ca251
Tried on the built program: the ticket's cases, sizes at their edges, 30 `--up-to` runs at once, and 400 in turn beside a job that keeps writing and removing files. `--up-to` kept to the ticket, and those runs were never promised too much. Also tried odd arguments and folder names, a tree 3,000 deep, hard links, folders that are removed, renamed or replaced by links, record files cut short, nested records, and folders of up to 300,000 files. Btrfs, ZFS, several users and a really full disk weren't tried.

Unless it says otherwise, each case has a fresh record on another disk, and a quiet tmpfs with the margin set so that 250 MiB is available.

### Bugs, worst first
**1. What a job adds to an older file stays promised, if the file is also linked into a backup.**

    mkdir a; echo x > a/db; sleep 0.2; echo x > a/log; sleep 0.2; cp -al a backup
    diskpromise run -o a -s 100M sh -c 'head -c 80M /dev/zero >> a/db; sleep 2
      diskpromise status; diskpromise run -o b -s 100M --wait 0s true
      head -c 80M /dev/zero >> a/db; sleep 2'

- Right: WRITTEN is 80 MiB, PROMISED 20 MiB and AVAILABLE 150 MiB. The run in b starts, and the job is warned at 160 MiB. That's SPEC.md, and rule 3: "even if it's linked into a folder that's no job's". The file was made in a, and no other job has it. All of this happens without the `cp -al`.
- Seen: WRITTEN is 0 B, PROMISED 100 MiB and AVAILABLE 70 MiB. The run in b is refused with 75, and the job is never warned. It's the same on ext4, and if the backup is made while the job runs, before it appends. It counts rightly if a/log is left out.

**2. After many failed runs in one folder, `status` and each further failure take minutes.** A nightly job that fails and leaves a log would get there.

    for i in $(seq 300); do diskpromise run -o out -s 1M sh -c "echo x > out/log$i; exit 1"; done
    (cd out && seq 100000 | xargs touch)
    time diskpromise run -o out -s 1M false
    time diskpromise status

- Right: seconds. With one dead job and as many files, these take 0.6 s and 0.2 s.
- Seen: `run` took 3 min 25 s to return its command's code, and `status` took 4 min 1 s. With the files there from the start, the 30th failure took 7.8 s, and the record had grown to 52 MiB.

**3. A job that waits for a folder never runs, if the job before it removes or renames that folder.**

    diskpromise run -o a -s 10M sh -c 'sleep 1; mv a done' &    # or rm -rf a
    sleep 0.3; diskpromise run -o a -s 10M echo ran

- Right: it prints `ran`. README.md says that jobs whose folders overlap take turns, and the help says that the folder "is made if it's missing". Clearing or publishing a work folder is an ordinary last step.
- Seen: it waits its turn, says `a: no such file or folder` and exits with 125.

**4. A run's own start can take megabytes from the margin, or from a waiting job.** Here the record is on the jobs' disk, as it often is by default, and cache holds 300,000 empty files.

- Input: `run -o cache -s 50M --up-to 64P diskpromise status --bytes`.
- Right: AVAILABLE is 0 (rule 1), or "a few blocks below 0", as NOTES.md allows.
- Seen: it's -5337088, which is 1,303 blocks. With a plain `-s 249M` it's -4.1 MiB.
- Input: job 1 runs in a/x with 50M, and has written it all. Job 2 waits for a with 100M. Job 3 asks for `-s 99M` in cache, and job 1 then ends.
- Right: job 2 starts, since a later run never takes its room (rule 8).
- Seen: job 3 starts, and job 2 waits for `room`, with 95.8 MiB available, until job 3 ends.

**5. A run inside a job of another record is taken to be inside an unrelated job with the same number.** In record B, job 1 runs in a with 200M, and job 2 waits with 240M. Job 1 of record A calls a script that sets `DISKPROMISE_DIR` to B.

- Right: the script is inside none of B's jobs. Its `run -o a -s 1M` and `run -o c -s 100M` wait, and its `more 10M` leaves B's job 1 alone.
- Seen: the first is refused with 125, as overlapping "a job that's running it". The second is refused with 75, as not fitting beside that job. `more` exits with 0 and raises B's job 1 to 210 MiB, while the caller's promise gets nothing.

**6. The command loses the caller's `STET_` variables.** `STET_FOO=1 diskpromise run -o a -s 1M env` should list STET_FOO, as it does the caller's other variables, since nothing says that any are dropped. It doesn't, and STET_ROOT goes too.

### Known gaps that could hurt, for the owner to decide
README.md or NOTES.md names each of these, and each was seen.
- **The disk can be overbooked if a file is handed to a job.** A 100 MiB file that was moved from one job's folder to another's spent all of the second job's 100M, though it had written nothing. So did a stranger's new file that was linked in at once, in three tries of four.
- **A job can write on with no promise.** With the wrapper and its helper both killed, a child that had left the session and closed its descriptors wrote on. A second 200M job was admitted beside it.
- **Removing the record's folder drops promises with no warning.** A second 200M job started beside the first. The margin also goes back to 1G.
- **Nested jobs can wait for each other forever.** Two 100M jobs that each ran a nested 100M job both showed `room` until they were stopped.
- **`--up-to` can leave a waiting job no slack.** One stray 2-byte file then kept that job waiting for as long as the `--up-to` job ran.
- **A job that holds a removed file open makes a waiting job look stuck.** Behind a 100 MiB file of that kind, a 200M job showed `stuck`, and a later run passed it.
- **A waiting job under SIGSTOP blocks an idle disk.** A run that fitted gave up with 75. `cancel` cleared it.
