// The shared folder, through which the benches do all their talking.
//
//   hunt.json               the whole state, which is replaced in one step
//   lock                    held by whoever is reading or changing that
//   benches/NAME            held by that bench for as long as it or its test lives
//   logs/POSITION-NAME.log  what that bench's tests of that build printed
import file_details
import io
import json
import ./hunt { Hunt, keeps_results }
import ./names { BenchName }

pub data Folder { top: Path }

// A bench's lock on its own name. The kernel releases it however the bench ends.
pub type Seat { pub readonly bench: BenchName, pub readonly file: io.File }

pub type Problem =
  | already_started(folder: Text)
  | no_hunt(folder: Text)
  | damaged(json.Error)
  | name_taken(BenchName)

pub Problem is Shown {
  fn text(self) -> LogLine {
    match self {
      :already_started(folder) => "there's already a hunt in {folder}"
      :no_hunt(folder) => "there's no hunt in {folder}"
      :damaged(error) => "hunt.json is damaged: {error}"
      :name_taken(bench) =>
        "a bench named {bench} is still at work here, or its test is. Choose another with --name"
    }
  }
}

fn Folder.state_file(self) -> Path { "{@top}/hunt.json" }

// This is a file, because on NFS a lock on the folder itself may not reach other machines.
fn Folder.lock_file(self) -> Path { "{@top}/lock" }

fn Folder.seat_file(self, bench: BenchName) -> Path { "{@top}/benches/{bench}" }

pub fn Folder.log_file(self, bench: BenchName, build: Size) -> Path {
  name = "{build}-{bench}.log"
  "{@top}/logs/{name}"
}

pub fn Folder.create(self, hunt: Hunt) {
  io.make_folders("{@top}/benches")
  io.make_folders("{@top}/logs")
  lock = io.open_to_write(@lock_file())
  lock.lock()
  io.save_new(@state_file(), json.encode(hunt)) catch io.Error { reason: :exists, .. } {
    fail Problem.already_started(@top.display())
  }
}

// Reads the hunt between changes. This needs no right to write.
pub fn Folder.look(self) -> Hunt {
  claim before Folder.load(_) { io.File.lock returned _ }
  claim never uses files except [files.read, io.File.lock]

  lock = io.open(@lock_file()) catch e {
    @check_started(e)
    fail e
  }

  lock.lock(shared: true)
  @without_crashed(@load())
}

// Changes the hunt while every other bench is kept out, and returns it once it's safely saved.
pub fn Folder.change<E>(self, apply: fn(edit Hunt) fails E) -> Hunt {
  claim before Folder.load(_) { io.File.lock(shared: false) returned _ }
  claim if succeeds {
    (last Folder.save(_, saved) returned _ and identical(saved, result))
      or (last Folder.load returned was and result == was and io.sync_parent returned _)
  }

  lock = io.open_to_write(@lock_file(), create: false) catch e {
    @check_started(e)
    fail e
  }

  lock.lock()
  before = @load()
  var after = @without_crashed(before)
  apply(edit after)
  if after != before {
    @save(after)
  } else {
    io.sync_parent(@state_file())  // Whoever saved it last may have died before this step.
  }

  after
}

pub fn Folder.take_seat(self, bench: BenchName) -> Seat {
  _ = @look()  // Nothing is created in a folder that has no hunt.
  file = io.open_to_write(@seat_file(bench))

  // Another run may have the lock for an instant, to see whether this bench is alive.
  file.lock(2s) catch io.Error { reason: :busy, .. } { fail Problem.name_taken(bench) }
  Seat { bench, file }
}

// False if the seat's file was removed, even if a namesake has made another since.
pub fn Folder.has_seat(self, seat: Seat) -> Bool {
  file_details.metadata(@seat_file(seat.bench), true) is some(current)
    and current.is_same_file(file_details.metadata_of(seat.file))
}

// A bench is judged by its lock and not by a heartbeat, so a slow one is never taken for dead.
fn Folder.without_crashed(self, take hunt: Hunt) -> Hunt {
  claim before Hunt.remove_crashed(_, bench) { last Folder.is_seated(_, bench) returned false }
  claim if succeeds { keeps_results(old hunt, result) }

  for bench in copy hunt.benches {
    if not @is_seated(bench) { hunt.remove_crashed(bench) }
  }

  hunt
}

fn Folder.is_seated(self, bench: BenchName) -> Bool {
  // A lock that couldn't be tried says nothing about its bench.
  claim if succeeds and not result {
    io.File.lock returned _ or io.open failed io.Error { reason: :missing, .. }
  }

  file = io.open(@seat_file(bench)) catch io.Error { reason: :missing, .. } { return false }
  file.lock(0s, shared: true) catch io.Error { reason: :busy, .. } { return true }
  false
}

fn Folder.load(self) -> Hunt {
  saved = io.read(@state_file()) catch io.Error { reason: :missing, .. } { fail @no_hunt() }
  json.decode_saved<Hunt>(saved) catch e { fail Problem.damaged(e) }
}

fn Folder.save(self, hunt: Hunt) {
  claim if succeeds { io.save(durable: true) returned _ }

  io.save(@state_file(), json.encode(hunt))
}

// A missing lock usually means that there's no hunt, but someone may have removed just that file.
fn Folder.check_started(self, lock_error: io.Error) {
  if lock_error.reason is :missing and not io.exists(@state_file()) { fail @no_hunt() }
}

fn Folder.no_hunt(self) -> Problem { :no_hunt(@top.display()) }
