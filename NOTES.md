# Notes

## Open questions
- **Does the peak size include what's already in the folder?** Taken as no: it's what the job will add. Otherwise a 10 GiB export into a folder of 100 GiB would be promised nothing.
- **May two jobs write in one folder at once?** Taken as no: if one's folder is the other's, or inside it, the second waits. A file doesn't say who wrote it, so one job's files would spend the other's promise.
- **Whose is a file that has names in several places?** Taken as the job's whose folder had it first. If that can't be told, rule 1 wins over rule 3: it stays promised, unless running jobs have all its names, when it counts for one of them while they all run and no name is removed. That may be the wrong one, if it was written and linked between two looks.
- **Whose is a new file that's moved into a job's folder?** Taken as that job's, since jobs often write elsewhere and then move. So one job can spend another's promise by moving files to it, or by linking them and removing its own names before the wrappers look.
- **What happens to a job that outgrows its promise?** It's warned and runs on, so it can take space that others were promised. The spec doesn't ask to kill it.
- **Is a job that exits with an error dead?** Taken as yes, since it leaves partial files just as a killed one does.
- **Who shares the record?** Taken as one user's jobs, unless `DISKPROMISE_DIR` names a common folder. A record that anyone could write would let anyone block every job.
- **Should waiting jobs be queued?** Taken as no, and they aren't listed. Whichever fits first starts, so small ones can keep a large one waiting. A queue would leave space idle.
- **Which matters more, a password prompt or killing a job whole?** Taken as the prompt if a standard stream is a terminal, at a cost to rule 5 (see below). Otherwise a job that reads /dev/tty is suspended without a word, and keeps its promise until it's told to stop.
- **Should `--wait` also limit the wait for a turn at the record?** Taken as no, so that `--wait 0s` isn't refused just because another job is asking. But a command that's frozen in its turn, as by SIGSTOP or a hung disk, holds up all the others.
- **May a job inside another use the outer one's promise?** Taken as no. If the two don't fit together, the inner one waits until someone frees space, which may be never.
- **Is a job dead if its command succeeds, and what that left running is then killed?** Taken as no: `run` exits with 0, and the files aren't listed.

## Rules that must always hold
1. My job starts, or is given more, only if every unspent promise on its disk and the safety margin still fit.
2. Jobs that ask at the same moment are never promised the same space.
3. What a job has already written is never counted again as promised.
4. A file counts once, however many hard links it has.
5. A job keeps its promise for as long as it runs, and loses it when it dies, however it dies.
6. My files are never changed or removed, even if my job dies.

## Other rules
- A job is refused without a wait if it and the margin exceed the whole disk, or if its folder overlaps that of any job that it was started from, however far up. `DISKPROMISE_JOB` and `DISKPROMISE_OUTER_JOBS` name those.
- Ctrl-Z on a `run` or `more` that's asking takes effect when its turn at the record ends.
- `more` doesn't wait by default, since two jobs could each wait for the other's space. It adds to what's unspent, even after an overrun.
- A request that only fits thanks to files that are changing gets a second look, and they count by the less that the two saw. A file that's emptied and filled again between the looks can still count for too much.
- Free space is what an ordinary user may take, even for root. AVAILABLE is negative when promised space or the margin has been eaten.
- A job lasts until all that its command started has ended, so a daemon that it leaves behind keeps `run` waiting. Children that the wrapper was started with, as by `> >(tee log)`, are no part of the job, though one that they orphan can be taken for the job's.
- If the wrapper's helper, stet-exec, is killed, so is the command. The rest of the job keeps its promise until it ends.
- SIGTERM, SIGINT, SIGHUP, SIGQUIT, SIGUSR1 and SIGUSR2 are passed to the job, even SIGINT after a script's `&`, but not SIGHUP under nohup. The first four ask it to stop, and resume it if it's suspended.
- On a terminal, SIGINT and SIGQUIT are left to the terminal. After a request to stop, what the command leaves running there is stopped too, unless the signal wasn't SIGTERM and the command went on to succeed.
- If the wrapper is killed, so is the whole job. But if one of its standard streams is a terminal, only the command is, and the other processes keep the promise while they hold the descriptor of its lock. They don't get that if their parent closes it, as Python's subprocess does, or if the caller's descriptors from 3 up include a device or a folder, and they lose it if the job's lock file is removed.
- Only files below the folder and on its disk count as written, and symbolic links aren't followed. The record's folder is left out if it's below the job's. What can't be seen, such as an unreadable folder, an open file that was removed or an output folder that was renamed, stays promised.
- When a job removes files that it wrote, that space is promised to it again.
- An older file that's written over or moved in counts by its growth from the smallest size that the wrapper saw. The wrapper looks four times a second, and less often in a large folder.
- A file that also has names outside the folder counts if the wrapper saw it written while it had none, or if the folder hasn't changed since the file was made. It may stay promised until the wrapper's next look. One that was linked in only counts by what's added once the wrapper has seen its other names gone.
- A new file counts by the blocks that the file system reports, even if it's a clone that shares them.
- A dead job is listed until its files are gone or it's forgotten. A file that's written after its death was noticed isn't its own, and nor is one that its wrapper saw come from elsewhere, while that has another name.
- A damaged record stops every command, and is never overwritten. So does a ledger.json that's removed while jobs run, until they've ended.
- Removing the record's whole folder drops every promise in it, and the jobs run on.
