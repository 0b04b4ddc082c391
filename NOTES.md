# Notes

## Open questions
- **Does the peak size include what's already in the folder?** Taken as no: it's what the job will add. Otherwise a 10 GiB export into a folder of 100 GiB would be promised nothing.
- **May two jobs write in one folder at once?** Taken as no: if one's folder is the other's, or inside it, the second waits. A file doesn't say who wrote it, so one job's files would spend the other's promise.
- **What happens to a job that outgrows its promise?** It's warned and runs on, so it can take space that others were promised. The spec doesn't ask to kill it.
- **Is a job that exits with an error dead?** Taken as yes, since it leaves partial files just as a killed one does.

## Rules that must always hold
1. My job starts, or is given more, only if every unspent promise on its disk and the safety margin still fit.
2. Jobs that ask at the same moment are never promised the same space.
3. What a job has already written is never counted again as promised.
4. A file counts once, however many hard links it has.
5. A job keeps its promise for as long as it runs, and loses it when it dies, however it dies.
6. My files are never changed or removed, even if my job dies.
