// What the program says on standard error. Standard output belongs to the job.
import system

pub fn say(message: Str) { Log.line("diskpromise: {system.unquoted_line(message)}") }
