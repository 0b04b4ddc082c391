// Compares what's measured with a plain list of who really wrote each file.
import file_details
import io
import system { FakeDisk, FakeEnv }
import tasks
import ./ledger { Request }
import ./leftovers
import ./promises { Applicant, Ticket }
import ./surveying

const block = 4096

with Fs, Disk, FileInfo, FileControl = FakeDisk.new(),
  Env = FakeEnv { vars: Map.of_pairs([("DISKPROMISE_DIR", "/record")]), arguments: [] }

// The first two are the folders of jobs 1 and 2.
type Place = p | q | backup

// There's one file for each place, which the writer in that place adds to. Another place's writer
// may take over a file, once it has the only name.
type Step =
  | write(Place)
  | link(file: Place, to: Place)
  | remove(file: Place, from: Place)
  | take_over(file: Place)
  | end(Place)
  | touch_folder(Place)
  | look

type Steps = List<Step> where it.size <= 24

type Running { ticket: Ticket, previous: PreviousLook }

// For each file and place, `blocks` is what that place's writer has put in it under its name there.
// This disk keeps no creation times, so `fresh` files are all that were written since the previous
// look, which found the names in `seen`. `owners` has the running job that a fresh file first
// turned up in, if no other had it.
type World {
  records: Store,
  jobs: Map<Place, Running>,
  blocks: Map<(Place, Place), Int> = Map(),
  names: Set<(Place, Place)> = Set(),
  fresh: Set<Place> = Set(),
  seen: Set<(Place, Place)> = Set(),
  owners: Map<Place, Place> = Map(),
}

fn path(file: Place, place: Place) -> Path { "/{place.name}/{file.name}" }

fn World.new() -> World {
  records = Store.open()
  records.change((edit book) => book.margin = 0)
  var jobs = Map<Place, Running>()
  for place in Place.all {
    folder = "/{place.name}"
    io.make_folders(system.any_path(folder))
    if place is :backup { continue }
    request = Request { name: "export", folder, volume: disks.volume_of(folder), peak: 99 * block }
    var applicant = Applicant.new(request, 0s)
    ticket = promises.admit(records, edit applicant)
    previous = PreviousLook.none_since(ticket.job.started)
    jobs[place] = Running { ticket, previous }
  }

  World { records, jobs }
}

// Steps that can't be taken now are skipped.
fn World.take_step(edit self, step: Step) {
  _ = tasks.sleep(50ms)
  match step {
    :write(file) => {
      has_name = @names.has((file, file))
      if not has_name and @names.any(((other, _)) => other == file) { return }
      if file is not :backup and not @jobs.has(file) { return }
      @fresh.add(file)
      @add_block(file, file)
      @names.add((file, file))
    }
    :link(file, to) => if @names.has((file, file)) and not @names.has((file, to)) {
      file_details.make_hard_link(path(file, file), path(file, to))
      @names.add((file, to))
    }
    :remove(file, from) => {
      // To link a file and remove its first name before anyone looks is to move it (NOTES.md).
      @look()
      io.remove(path(file, from))
      _ = @names.swap_remove((file, from))
      @blocks[(file, from)] = 0
      if @owners.get(file) == from { _ = @owners.swap_remove(file) }
      @look()
    }
    :take_over(file) => if @places_of(file) is [place] and @jobs.has(place) {
      @add_block(file, place)
    }
    :end(place) => _ = @jobs.swap_remove(place)
    :touch_folder(place) => {
      _ = io.open_to_write("/{place.name}/done")
      io.remove("/{place.name}/done")
    }
    :look => @look()
  }
}

fn World.add_block(edit self, file: Place, place: Place) {
  io.open_to_write(path(file, place)).add(List.filled(block, u8(1)))
  @blocks.increment((file, place))
}

fn World.places_of(self, file: Place) -> List<Place> {
  Place.all.filter(place => @names.has((file, place)))
}

fn World.blocks_in(self, place: Place) -> Int {
  Place.all.sum(file => @blocks.get((file, place)) else 0)
}

// The blocks of the files that a job owns, apart from those that it wrote.
fn World.blocks_given(self, place: Place) -> Int {
  var given = 0
  for file, owner in @owners {
    if owner != place { continue }
    given += io.read(path(file, place)).size / block - (@blocks.get((file, place)) else 0)
  }

  given
}

fn World.look(edit self) {
  _ = tasks.sleep(50ms)  // A look can't tell where a file was made in the last clock tick.
  for file in @fresh.keys() {
    if @places_of(file).filter(place => @jobs.has(place)) is [only]
        and not @seen.has((file, only)) {
      @owners[file] = only
    }
  }

  @fresh = Set()
  @seen = @names
  for _, edit job in @jobs { _ = follow(@records, job.ticket.job, edit job.previous) }
}

// For each running job, the blocks that it's measured to have written, and those that it has.
fn World.measured_and_true(self) -> List<(Int, Int)> {
  found = surveying.survey(@records, @records.read(), disks.volume_of("/"), 0)
  @jobs.map((place, job) => (found.written_by(job.ticket.job.id) / block, @blocks_in(place)))
}

// Few drawn runs get as far as a file that's linked or has changed hands, so most begin with one.
fn each_opening() -> List<Step> {
  maker = each(Place.q, :backup)
  handover: List<Step> = [:write(maker), :link(maker, :p), :remove(maker, maker)]
  handover[..each(0..=3)]
}

test "however files are linked, running jobs aren't credited with more than they wrote or own" (
  steps: Steps,
) {
  var world = World.new()
  for step in each_opening() + steps {
    world.take_step(step)
    figures = world.measured_and_true()
    given = world.jobs.keys().map(place => world.blocks_given(place)).sum()
    expect figures.sum(figure => figure.0) <= figures.sum(figure => figure.1) + given
  }
}

test "if the wrappers see every step, each job is credited with just what it wrote" (steps: Steps) {
  var world = World.new()
  for step in each_opening() + steps {
    world.take_step(step)
    world.look()
    expect world.measured_and_true().all(((measured, real)) => measured == real)
  }
}

test "a stranger's file that's linked to two jobs counts for neither, even once its own name goes" {
  var world = World.new()
  for step in [
    Step.write(:backup),
    :link(:backup, :p),
    :link(:backup, :q),
    :remove(:backup, :backup),
  ] {
    world.take_step(step)
    expect world.measured_and_true() == [(0, 0), (0, 0)]
  }
}

test "what a job adds to a linked file counts, once the file has no name elsewhere" {
  var world = World.new()
  world.take_step(:write(:backup))

  // Unless it's seen to come from elsewhere, its first block counts too.
  is_seen = each(true, false)
  if is_seen { world.look() }
  for step in [Step.link(:backup, :p), :remove(:backup, :backup)] { world.take_step(step) }

  io.open_to_write(path(:backup, :p)).add(List.filled(3 * block, u8(1)))
  expect world.measured_and_true()[0].0 == if is_seen { 3 } else { 4 }
}

test "a job that dies has left what it wrote, and no other file that has a name elsewhere" (
  steps: Steps,
) {
  var world = World.new()
  for step in each_opening() + steps {
    world.take_step(step)
    world.look()
    for place, running in world.jobs {
      var tally = Tally.new()
      dead = Job { ..running.ticket.job, state: :dead(Clock.now()) }
      left = leftovers.measure(world.records, [dead], edit tally)[0].measured.written / block
      has_last_name = Place.all.any(file => file != place and world.places_of(file) == [place])
      expect if has_last_name {
        left > world.blocks_in(place)
      } else {
        left == world.blocks_in(place)
      }
    }
  }
}

test "a job's file counts though it's linked at once into a folder that's no job's" {
  var world = World.new()
  world.take_step(:write(:p))
  _ = tasks.sleep(50ms)
  _ = io.open_to_write("/p/done")
  for step in [Step.link(:p, :backup), :look, :look] { world.take_step(step) }
  expect world.measured_and_true() == [(1, 1), (0, 0)]
}

test "a new file that only one running job has at its first look counts for that job" (
  steps: Steps,
) {
  var world = World.new()
  (maker, other) = each((Place.p, Place.backup), (Place.backup, Place.p), (Place.q, Place.p))
  opening: List<Step> = [:write(maker), :touch_folder(maker), :link(maker, other)]
  for step in opening + steps + [Step.look] {
    world.take_step(step)
    if step is not :look { continue }  // A new link may hide a file until then.
    figures = world.measured_and_true()
    for at, place in world.jobs.keys() {
      owned = Place.all.filter(file => world.owners.get(file) == place)
      expect figures[at].0 >= owned.map(file => io.read(path(file, place)).size / block).sum()
    }
  }
}

test "a file that a look found empty counts once it's written, whenever it was linked" {
  var world = World.new()
  _ = io.open_to_write(path(:p, :p))
  world.names.add((:p, :p))
  var steps: List<Step> = [:touch_folder(:p), :look, :write(:p), :look]
  steps.insert(each(1..=3), :link(:p, :backup))
  for step in steps { world.take_step(step) }
  expect world.measured_and_true() == [(1, 1), (0, 0)]
}

test "with no creation time, a linked file is dated by its last write, as a moved one is" {
  var world = World.new()
  for step in [Step.write(:backup), :look, :link(:backup, :p), :write(:backup), :look] {
    world.take_step(step)
  }

  var has_creation_times = false
  _ = disks.scan("/p", Moment.epoch(), none, file => if file.created is not none {
    has_creation_times = true
  })

  expect not has_creation_times
  expect world.measured_and_true() == [(2, 0), (0, 0)]
}

// What can happen to a file that's older than job 1, and stays in its folder.
type OlderStep = append | empty | link(Place) | unlink(Place) | touch_folder | look
type OlderSteps = List<OlderStep> where it.size <= 12

// Returns how many blocks the job has now added to it, given how many it had.
fn World.take_older_step(edit self, step: OlderStep, added: Int) -> Int {
  _ = tasks.sleep(50ms)
  match step {
    :append => {
      io.open_to_write("/p/db").add(List.filled(block, u8(1)))
      return added + 1
    }
    :empty => {
      io.open_to_write("/p/db").resize(0)
      @look()
      return 0
    }
    :link(place) => if not io.exists("/{place.name}/link") {
      file_details.make_hard_link("/p/db", "/{place.name}/link")
    }
    :unlink(place) => io.remove("/{place.name}/link")
    :touch_folder => @take_step(:touch_folder(:p))
    :look => @look()
  }

  added
}

fn make_older_file(path: Path) {
  for folder in ["/p", "/backup"] { io.make_folders(system.any_path(folder)) }
  io.save(path, List.filled(2 * block, u8(1)))
}

test "an older file that was seen with no name elsewhere counts by its growth, however it's linked" (
  steps: OlderSteps,
) {
  set_time_limit(120s)
  history = each("there", "there twice", "moved in", "its backup removed")
  make_older_file(if history == "moved in" { "/backup/db" } else { "/p/db" })
  if history == "there twice" { file_details.make_hard_link("/p/db", "/p/link") }
  if history == "its backup removed" { file_details.make_hard_link("/p/db", "/backup/db") }
  var world = World.new(), added = 0
  if history == "moved in" { io.rename("/backup/db", "/p/db") } else { io.remove("/backup/db") }
  if not history.starts_with("there") { world.look() }
  for step in steps + [OlderStep.append] {
    added = world.take_older_step(step, added)
    expect world.measured_and_true().map(figure => figure.0) == [added, 0]
  }
}

test "an older file that has always had a name elsewhere spends no promise" (steps: OlderSteps) {
  make_older_file("/backup/db")
  file_details.make_hard_link("/backup/db", "/p/db")
  var world = World.new()
  for step in steps {
    _ = world.take_older_step(step, 0)
    expect world.measured_and_true().map(figure => figure.0) == [0, 0]
  }
}
