# Notes
README.md explains the words that are used here, such as wrapper, look and survey.

## Rules that must always hold
1. My job starts, or is given more, only if every unspent promise on its disk and the safety margin still fit. So jobs that ask at the same moment are never promised the same space.
2. What a job has already written is never counted again as promised, even if it's linked into a folder that's no job's.
3. A file counts once, however many hard links it has.
4. A job keeps its promise while any of its processes runs, even if its wrapper is killed, and loses it when it dies, however it dies.
5. My files are never changed or removed, even if my job dies.
6. A request that gives up starts nothing and changes no promise. Once `cancel` has succeeded, that job's command never starts.
7. A later run never takes the room or the folder that my waiting job needs, unless my job is stuck or suspended by Ctrl-Z, or that run is inside a running job.
8. The line never stalls an idle disk: if nothing runs there, no waiting job is frozen other than by Ctrl-Z, and one that isn't suspended fits, a job starts.
9. My waiting job runs when its turn comes, even if its folder was removed or renamed meanwhile.
10. A job starts with at least SIZE and at most MAX, or with exactly SIZE if I gave no MAX. `DISKPROMISE_SIZE` is exactly the peak that was then recorded.
11. If my job ends with more measured as written than its peak, I've been warned, unless its wrapper was killed.

## Other rules

### Asking for room
- Free space is what an ordinary user may take, even for root. AVAILABLE is negative when promised space or the margin has been eaten.
- Any job, nested or not, is refused at once with 125 if it and the margin exceed the whole disk. So is one whose folder overlaps that of any job that it was started from, however far up. `DISKPROMISE_JOB` and `DISKPROMISE_OUTER_JOBS` name those.
- A nested job never uses an outer job's promise, and is only refused for lack of room beside it once two surveys, a quarter of a second apart, agree.
- `more` adds to what's unspent, even after an overrun.
- If a request, or the extra that `--up-to` takes, only fits thanks to files that are changing, the survey makes a second pass, and they count by the less that the two saw. A pass that's only for the extra can lower it, but never stops the job. A file that's emptied and filled again between the passes can still count for too much.
- A `run` makes its output folder first, and leaves it even if it's refused, gives up or is canceled.

### Waiting
- A run that the line stops names the first job ahead whose folder overlaps its own, or else the largest that holds it back.
- While jobs run on its disk, a run only passes a stuck job once two surveys, a quarter of a second apart, agree, or four if the free space is changing. That holds even with `--wait 0s`, and it takes no place in line for them.
- A waiting job checks four times a second whether it's canceled, or could start whatever the running jobs have written. One that's far back in a very long line checks less often. After a survey for the line, there's none for nine times as long as it took, up to a minute.
- A job in the line only asks for a turn at the record when it seems that it can start or will be refused, or in the last 30 seconds of its `--wait`. Only then does it notice a busy record.
- A folder that's made again for a waiting job takes its room first (rule 1). If the job then no longer fits, it waits on, and the folder stays. The job exits with 125 if a file or a symbolic link has taken the folder's name, or if it would now be made on another disk.

### The record
- A command says that the record is busy after waiting 10 seconds for a turn. A `run` that's in the line, or whose disk has running jobs, lets other waiting commands go first.
- Ctrl-Z on a `run` or `more` that's asking takes effect when its turn at the record ends.
- A start or a `cancel` that can't be saved, as when the record's disk is full, exits with 125, even if the job has waited its turn.
- A damaged record stops every command, and is never overwritten. So does a ledger.json that's removed while jobs run or wait, until they've ended.
- Removing the record's whole folder drops every promise in it, and the jobs run on. Those that were waiting exit with 125.
- The second table of `status` lists each disk's jobs by number, whichever started first. It's left out when it would have no rows, even if jobs wait.

### A job's processes
- A job lasts until all that its command started has ended, so a daemon that it leaves behind keeps `run` waiting. Children that the wrapper was started with, as by `> >(tee log)`, are no part of the job, though one that they orphan can be taken for the job's.
- It keeps its promise and its folder until its wrapper's last look is over. That look only reports an overrun, and none if the job's peak can't be read from the record.
- A job that exits with an error is dead. One whose command succeeds isn't, even if what that left running is then killed.
- If the wrapper's helper is killed, which is job-keeper on a terminal and otherwise stet-exec, so is the command. The rest of the job runs on (rule 4).
- SIGTERM, SIGINT, SIGHUP, SIGQUIT, SIGUSR1 and SIGUSR2 are passed to the job, even SIGINT after a script's `&`, but not SIGHUP under nohup. The first four ask it to stop, and resume it if it's suspended.
- A job is on a terminal if it has a controlling terminal, or one of its standard streams is a terminal. There, SIGINT and SIGQUIT are left to the terminal. After a request to stop, what the command leaves running there is stopped too, unless the signal wasn't SIGTERM and the command went on to succeed.

### What counts as written
- Only files below the folder and on its disk count, and symbolic links aren't followed. The record's folder is left out if it's below the job's. What can't be seen stays promised, such as an unreadable folder, an open file that was removed, or an output folder for as long as it's renamed.
- A new file counts by the blocks that the file system reports, even if it's a clone that shares them. It counts if it's moved in too, so one job can spend another's promise that way. If the job removes it, that space is promised to it again.
- An older file that's written over or moved in counts by its growth from the smallest size that the wrapper saw.
- A file with names in several places is the job's whose folder had it first. If that can't be told and several running jobs have it, rule 1 wins over rule 2: it stays promised, even after one ends. But while they all run, have all its names and remove none, it counts for one of them, which may be the wrong one.
- Once the wrapper has seen an older file with no name elsewhere, it counts by its growth for that job, wherever it's linked later and whoever adds to it. That includes a file that had a name elsewhere when the job began. But if that one grew while it was shared, only its later growth counts, and only while it has no name elsewhere.
- A file is seen to come from elsewhere if it was made before a look that didn't find it. It then only counts by what's added once the wrapper has seen its other names gone. A wrapper that finds a new linked file scans the other running jobs' folders for it, so a large one there slows its looks.

### Dead jobs
- A dead job is listed until its files are gone or it's forgotten. A file that's written after its death was noticed isn't its own, and nor is one that its wrapper saw come from elsewhere, while that has another name.
- A dead job's baseline only keeps the older files that it wrote. The rest are dropped as it fails, or if its wrapper was killed, by `status` or before the next command starts in its folder. So an older file that it grew is its own again after being moved out and back, unless it was out at that moment.
