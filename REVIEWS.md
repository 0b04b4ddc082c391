# Reviews

## 2027-01-07, at 82ca251
Tried on the built program: the ticket's cases, sizes at their edges, 30 `--up-to` runs at once, and 400 in turn beside a job that keeps writing and removing files. `--up-to` kept to the ticket, and those runs were never promised too much. Also tried odd arguments and folder names, a tree 3,000 deep, hard links, folders that are removed, renamed or replaced by links, record files cut short, nested records, and folders of up to 300,000 files. Btrfs, ZFS, several users and a really full disk weren't tried.

Unless it says otherwise, each case has a fresh record on another disk, and a quiet tmpfs with the margin set so that 250 MiB is available.

### Bugs, worst first
**1. What a job adds to an older file stays promised, if the file is also linked into a backup.**

    mkdir a; echo x > a/db; sleep 0.2; echo x > a/log; sleep 0.2; cp -al a backup
    diskpromise run -o a -s 100M sh -c 'head -c 80M /dev/zero >> a/db; sleep 2
      diskpromise status; diskpromise run -o b -s 100M --wait 0s true
      head -c 80M /dev/zero >> a/db; sleep 2'

- Right: WRITTEN is 80 MiB, PROMISED 20 MiB and AVAILABLE 150 MiB. The run in b starts, and the job is warned at 160 MiB. That's SPEC.md, and rule 3: "even if it's linked into a folder that's no job's". The file was made in a, and no other job has it. All of this happens without the `cp -al`.
- Seen: WRITTEN is 0 B, PROMISED 100 MiB and AVAILABLE 70 MiB. The run in b is refused with 75, and the job is never warned. It's the same on ext4, and if the backup is made while the job runs, before it appends. It counts rightly if a/log is left out.

**2. After many failed runs in one folder, `status` and each further failure take minutes.** A nightly job that fails and leaves a log would get there.

    for i in $(seq 300); do diskpromise run -o out -s 1M sh -c "echo x > out/log$i; exit 1"; done
    (cd out && seq 100000 | xargs touch)
    time diskpromise run -o out -s 1M false
    time diskpromise status

- Right: seconds. With one dead job and as many files, these take 0.6 s and 0.2 s.
- Seen: `run` took 3 min 25 s to return its command's code, and `status` took 4 min 1 s. With the files there from the start, the 30th failure took 7.8 s, and the record had grown to 52 MiB.

**3. A job that waits for a folder never runs, if the job before it removes or renames that folder.**

    diskpromise run -o a -s 10M sh -c 'sleep 1; mv a done' &    # or rm -rf a
    sleep 0.3; diskpromise run -o a -s 10M echo ran

- Right: it prints `ran`. README.md says that jobs whose folders overlap take turns, and the help says that the folder "is made if it's missing". Clearing or publishing a work folder is an ordinary last step.
- Seen: it waits its turn, says `a: no such file or folder` and exits with 125.

**4. A run's own start can take megabytes from the margin, or from a waiting job.** Here the record is on the jobs' disk, as it often is by default, and cache holds 300,000 empty files.

- Input: `run -o cache -s 50M --up-to 64P diskpromise status --bytes`.
- Right: AVAILABLE is 0 (rule 1), or "a few blocks below 0", as NOTES.md allows.
- Seen: it's -5337088, which is 1,303 blocks. With a plain `-s 249M` it's -4.1 MiB.
- Input: job 1 runs in a/x with 50M, and has written it all. Job 2 waits for a with 100M. Job 3 asks for `-s 99M` in cache, and job 1 then ends.
- Right: job 2 starts, since a later run never takes its room (rule 8).
- Seen: job 3 starts, and job 2 waits for `room`, with 95.8 MiB available, until job 3 ends.

**5. A run inside a job of another record is taken to be inside an unrelated job with the same number.** In record B, job 1 runs in a with 200M, and job 2 waits with 240M. Job 1 of record A calls a script that sets `DISKPROMISE_DIR` to B.

- Right: the script is inside none of B's jobs. Its `run -o a -s 1M` and `run -o c -s 100M` wait, and its `more 10M` leaves B's job 1 alone.
- Seen: the first is refused with 125, as overlapping "a job that's running it". The second is refused with 75, as not fitting beside that job. `more` exits with 0 and raises B's job 1 to 210 MiB, while the caller's promise gets nothing.

**6. The command loses the caller's `STET_` variables.** `STET_FOO=1 diskpromise run -o a -s 1M env` should list STET_FOO, as it does the caller's other variables, since nothing says that any are dropped. It doesn't, and STET_ROOT goes too.

### Known gaps that could hurt, for the owner to decide
README.md or NOTES.md names each of these, and each was seen.
- **The disk can be overbooked if a file is handed to a job.** A 100 MiB file that was moved from one job's folder to another's spent all of the second job's 100M, though it had written nothing. So did a stranger's new file that was linked in at once, in three tries of four.
- **A job can write on with no promise.** With the wrapper and its helper both killed, a child that had left the session and closed its descriptors wrote on. A second 200M job was admitted beside it.
- **Removing the record's folder drops promises with no warning.** A second 200M job started beside the first. The margin also goes back to 1G.
- **Nested jobs can wait for each other forever.** Two 100M jobs that each ran a nested 100M job both showed `room` until they were stopped.
- **`--up-to` can leave a waiting job no slack.** One stray 2-byte file then kept that job waiting for as long as the `--up-to` job ran.
- **A job that holds a removed file open makes a waiting job look stuck.** Behind a 100 MiB file of that kind, a 200M job showed `stuck`, and a later run passed it.
- **A waiting job under SIGSTOP blocks an idle disk.** A run that fitted gave up with 75. `cancel` cleared it.

## 2027-01-07, at 4752048
A second review of the same code, which looked where the one above didn't. Its six bugs weren't tried again.

These held: what the command inherits (descriptors, limits, umask, and arguments and variables that aren't UTF-8), on a terminal and off one; finding it on the PATH; signals to jobs that leave processes behind; a standard error that's closed, full or stalled; one job piped into another; a working folder or the program itself removed while in use; 2,000 dead jobs in folders of their own; and 400 waiting jobs. Btrfs, ZFS, several users and a really full disk still weren't tried.

The setup is as above: a fresh record on another disk, and a quiet tmpfs with 250 MiB available.

### Bugs, worst first
**1. Jobs that wait behind a job with many files keep the record busy, so `more`, `cancel` and `status` fail.**

    diskpromise run -o a -s 200M sh -c 'cd a; seq 300000 | xargs touch; sleep 500' &
    sleep 5; for i in $(seq 60); do diskpromise run -o w$i -s 100M true & done
    sleep 100; diskpromise more --job 1 1M; diskpromise cancel 3

- Right: both succeed in seconds. 49 MiB is available, and README.md says that `more` "answers at once" and that "the line never holds back `more`". With nobody waiting, it takes 2.3 s. Nothing here is frozen, and the waiting jobs have nothing to do.
- Seen: three of four `more` calls gave up after 30 s with 75, "the record is busy". So did `cancel`, and a `run --wait 0s` on another, idle disk. It was still so after four minutes, and cleared only when job 1 was ended.
- With 1,000,000 files, 15 waiting jobs are enough. There `status` gave up too, and running `true` on the other disk took 131 s.

**2. A job that outgrows its promise shortly before it ends is never warned.**

    diskpromise run -o a -s 1M dd if=/dev/zero of=a/dump bs=1M count=200 status=none
    diskpromise run -o b -s 1M sh -c '(cd b; seq 300000 | xargs touch); sleep 8
      head -c 200M /dev/zero > b/big; sleep 5'

- Right: each, run alone, says "has outgrown its promise of 1.0 MiB", as README.md says that such a job is warned. The 200 MiB is still there when it ends, and the warning is the only sign that SIZE is too small.
- Seen: nothing is said, and `run` exits with 0. The first was silent in ten tries of ten. The second was silent though it ran for 5 s more at 200 times its promise.

**3. `run` is refused if the way to the record has a symbolic link that's in the output folder and leads out of it.** Moving ~/.local or ~/.local/state to a larger disk is a usual way to get one.

    mkdir home big; ln -s "$PWD/big" home/.local
    env -u DISKPROMISE_DIR HOME="$PWD/home" diskpromise run -o home -s 1M true

- Right: it runs, as it does with `-o a` or `-o home/sub`. NOTES.md allows a record below the job's folder.
- Seen: it exits with 125 and "access is denied", after a message that tells the user to edit package.stet. It's the same with `-o .` and a `DISKPROMISE_DIR` of `$PWD/rec`, where rec is a link.

**4. An unlucky Ctrl-Z on `status`, or on a running job, stops every job from starting or ending.** The moment is brief, so a script sent SIGTSTP to the process group at random times, and resumed it after each miss.

- Input: job 1 runs with 200M, and job 2 waits with 200M. Suspend a `status` in its first few milliseconds, which hit on the 27th try. Then end job 1's command.
- Right: job 1's `run` returns and job 2 starts (rule 9). README.md's Limits only allow this for a waiting job that's frozen "other than by Ctrl-Z".
- Seen: both said "the record is busy", and 45 s later neither had moved. They went on when `status` was resumed.
- It's the same for a running job that has written more than the peak that it started with, as after `more`. That hit on the 725th try, and another `run --wait 0s` then gave up with 75.

**5. A command that's meant to ignore SIGPIPE is killed by it.**

    trap '' PIPE
    diskpromise run -o a -s 1M bash -c 'sleep 0.3; echo x; touch a/done' | true

- Right: a/done is made, as it is without the wrapper. The caller chose to have the job outlive its log's reader.
- Seen: the command is killed, `run` exits with 141, and there's no a/done. Off a terminal an ignored SIGHUP is lost too: `nohup diskpromise run -o a -s 1M sh -c 'kill -HUP $$; echo ok'` exits with 129.

### Known gaps that could hurt, for the owner to decide
Each follows from what README.md or NOTES.md says, and each was seen.
- **Sizing a job as README.md says can overbook the disk.** It says that SIZE is what the job "will add to its folder", but the help says the most that its files "will occupy there". A 100M job removed an older 100 MiB file and wrote 200 MiB, so it added 100 MiB. In between, a 250M job was admitted and wrote its 250 MiB. AVAILABLE ended at -100 MiB, though the first job was warned.
- **A rerun that writes over its last output can spend none of its promise.** After `head -c 100M /dev/zero > a/old` over an older 100 MiB file, WRITTEN was 0 B and 100 MiB stayed promised, in three tries of three.
- **A dead job can drop off the table for good while its files remain.** A retry added 1 MiB to a dead job's 100 MiB file and failed too, and LEFT BY DEAD fell from 100 MiB to 1 MiB. A `touch` of the file drops the job as well, and so does a `status` while its folder is briefly renamed.
- **After a wrapper is killed, other people's files can be listed as the dead job's.** A 100 MiB file that was written in its folder after the kill, but before the next command, showed as LEFT BY DEAD.
- **A job that's stopped halfway can report success.** With `sh -c 'export-data &'`, SIGTERM to `run` killed the export, and `run` exited with 0. The half-written 50 MiB wasn't listed as left by a dead job.
- **Two runs in one folder can wait for each other forever.** `run -o a … head -c 1M /dev/zero | run -o a … wc -c` hangs if the first starts first. So does a nested run in its own job's folder under `env -i`, which would otherwise be refused.
