# Notes

## Open questions
- **What of an older file that had a name elsewhere when the job began, but has since been seen with none?** The ticket says both that such a file counts by its growth, and that its growth may stay promised. Taken as the first (rule 3), as when last night's backup is removed and tonight's is made. But if it had grown while it was shared, it only counts while it has no name elsewhere.

## Rules that must always hold
1. My job starts, or is given more, only if every unspent promise on its disk and the safety margin still fit.
2. Jobs that ask at the same moment are never promised the same space.
3. What a job has already written is never counted again as promised, even if it's linked into a folder that's no job's.
4. A file counts once, however many hard links it has.
5. A job keeps its promise while any of its processes runs, even if its wrapper is killed, and loses it when it dies, however it dies.
6. My files are never changed or removed, even if my job dies.
7. A request that gives up starts nothing and changes no promise.
8. A later run never takes the room or the folder that my waiting job needs, unless my job is stuck or suspended by Ctrl-Z, or that run is inside a running job.
9. The line never stalls an idle disk: if nothing runs there, no waiting job is frozen other than by Ctrl-Z, and one that isn't suspended fits, a job starts.
10. Once `cancel` has succeeded, that job's command never starts.
11. A job starts with at least SIZE and at most MAX, or with exactly SIZE if I gave no MAX.
12. `DISKPROMISE_SIZE` is exactly the peak that was recorded for the job when it started.
13. My waiting job runs when its turn comes, even if its folder was removed or renamed meanwhile.
14. If my job ends with more measured as written than its peak, I've been warned, unless its wrapper was killed.

## Other rules
- A file with names in several places is the job's whose folder had it first. If that can't be told and several running jobs have it, rule 1 wins over rule 3: it stays promised, even after one ends. But while they all run, have all its names and remove none, it counts for one of them, which may be the wrong one.
- A new file that's moved into a job's folder is that job's, so one job can spend another's promise that way.
- A job keeps its promise and its folder until its wrapper's last look is over. That look only reports an overrun, and none if the job's peak can't be read from the record.
- A job that exits with an error is dead. One whose command succeeds isn't, even if what that left running is then killed.
- A `run` makes its output folder first, and leaves it even if it's refused, gives up or is canceled.
- A folder that's made again for a waiting job takes its room first (rule 1). If the job then no longer fits, it waits on, and the folder stays.
- A waiting job exits with 125 if a file or a symbolic link has taken its folder's name, or if the folder would now be made on another disk.
- The second table lists each disk's jobs by number, whichever started first. It's left out when it would have no rows, even if jobs wait.
- A `run` whose start can't be saved, as when the record's disk is full, exits with 125, even if it has waited its turn. So does a `cancel` that can't be saved.
- A run that the line stops names the first job ahead whose folder overlaps its own, or else the largest that holds it back.
- While jobs run on its disk, a run only passes a stuck job once two surveys, a quarter of a second apart, agree, or four if the free space is changing. That holds even with `--wait 0s`, and it takes no place in line for them.
- A waiting job checks four times a second whether it's canceled, or could start whatever the running jobs have written. One that's far back in a very long line checks less often.
- One waiting job at a time measures the running ones for its whole line, with the record unlocked, and then none does for nine times as long, up to a minute. A job in the line only asks for a turn when it seems that it can start or will be refused, or in the last 30 seconds of its `--wait`. Only then does it notice a busy record.
- A nested job that's larger than the whole disk gets 125, since trying later can't help.
- A nested job never uses an outer job's promise. It's refused for lack of room once two surveys, a quarter of a second apart, agree. They go by what the other jobs are measured to have written.
- A `run` that's in the line, or whose disk has running jobs, lets other commands that are waiting for the record go first.
- A command says that the record is busy after waiting 10 seconds for a turn.
- A job is on a terminal if it has a controlling terminal, or one of its standard streams is a terminal.
- A job is refused without a wait if it and the margin exceed the whole disk, or if its folder overlaps that of any job that it was started from, however far up. `DISKPROMISE_JOB` and `DISKPROMISE_OUTER_JOBS` name those.
- Ctrl-Z on a `run` or `more` that's asking takes effect when its turn at the record ends.
- `more` doesn't wait by default, since two jobs could each wait for the other's space. It adds to what's unspent, even after an overrun.
- A request that only fits thanks to files that are changing gets a second look, and they count by the less that the two saw. A file that's emptied and filled again between the looks can still count for too much.
- The extra that `--up-to` takes leaves the sizes of the jobs ahead that hold it back (rule 8), and nothing for those behind it.
- The extra that `--up-to` takes gets the second look too, which can lower it but never stops the job.
- If the record is on a job's disk, what it saves as the job starts can leave AVAILABLE a few blocks below 0. But `--up-to` leaves room for that if a job ahead holds it back.
- Free space is what an ordinary user may take, even for root. AVAILABLE is negative when promised space or the margin has been eaten.
- A job lasts until all that its command started has ended, so a daemon that it leaves behind keeps `run` waiting. Children that the wrapper was started with, as by `> >(tee log)`, are no part of the job, though one that they orphan can be taken for the job's.
- If the wrapper's helper is killed, which is job-keeper on a terminal and otherwise stet-exec, so is the command. The rest of the job keeps its promise until it ends.
- SIGTERM, SIGINT, SIGHUP, SIGQUIT, SIGUSR1 and SIGUSR2 are passed to the job, even SIGINT after a script's `&`, but not SIGHUP under nohup. The first four ask it to stop, and resume it if it's suspended.
- On a terminal, SIGINT and SIGQUIT are left to the terminal. After a request to stop, what the command leaves running there is stopped too, unless the signal wasn't SIGTERM and the command went on to succeed.
- If the wrapper is killed, so is the whole job, which keeps its promise until the last process has ended.
- Only files below the folder and on its disk count as written, and symbolic links aren't followed. The record's folder is left out if it's below the job's. What can't be seen, such as an unreadable folder, an open file that was removed or an output folder that was renamed, stays promised.
- When a job removes files that it wrote, that space is promised to it again.
- An older file that's written over or moved in counts by its growth from the smallest size that the wrapper saw. The wrapper looks four times a second, and less often in a large folder.
- An older file that the wrapper has seen with no name elsewhere counts by its growth for that job, wherever it's linked later and whoever adds to it.
- A file is seen to come from elsewhere if it was made before a look that didn't find it. A wrapper that finds a new linked file scans the other running jobs' folders for it, so a large one there slows its looks. One that came from elsewhere only counts by what's added once the wrapper has seen its other names gone.
- On a disk that keeps no creation times, a file that's linked or moved in is taken as made at its last write.
- A new file counts by the blocks that the file system reports, even if it's a clone that shares them.
- A dead job is listed until its files are gone or it's forgotten. A file that's written after its death was noticed isn't its own, and nor is one that its wrapper saw come from elsewhere, while that has another name.
- The record only keeps a dead job's older files if it wrote them. The rest are dropped as it fails, or if its wrapper was killed, by `status` or before the next command starts in its folder. So an older file that it grew, but that's out of the folder at that moment, isn't its own if it comes back.
- A damaged record stops every command, and is never overwritten. So does a ledger.json that's removed while jobs run or wait, until they've ended.
- Removing the record's whole folder drops every promise in it, and the jobs run on. Those that were waiting exit with 125.
