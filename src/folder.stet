// The shared folder, through which the benches do all their talking.
//
//   hunt.json    the whole state, which is replaced in one step
//   lock         held by whoever is reading or changing that
import io
import json
import ./hunt { Hunt }

pub data Folder { top: Path }

pub type Problem = already_started(folder: Text) | no_hunt(folder: Text) | damaged(json.Error)

pub Problem is Shown {
  fn text(self) -> LogLine {
    match self {
      :already_started(folder) => "there's already a hunt in {folder}"
      :no_hunt(folder) => "there's no hunt in {folder}"
      :damaged(error) => "hunt.json is damaged: {error}"
    }
  }
}

fn Folder.state_file(self) -> Path { "{@top}/hunt.json" }

// This is a file, because on NFS a lock on the folder itself may not reach other machines.
fn Folder.lock_file(self) -> Path { "{@top}/lock" }

pub fn Folder.create(self, hunt: Hunt) {
  io.make_folders(@top)
  lock = io.open_to_write(@lock_file())
  lock.lock()
  io.save_new(@state_file(), json.encode(hunt)) catch io.Error { reason: :exists, .. } {
    fail Problem.already_started(@top.display())
  }
}

// Reads the hunt between changes. This needs no right to write.
pub fn Folder.look(self) -> Hunt {
  lock = io.open(@lock_file()) catch io.Error { reason: :missing, .. } { fail @no_hunt() }
  lock.lock(shared: true)
  @load()
}

fn Folder.load(self) -> Hunt {
  saved = io.read(@state_file()) catch io.Error { reason: :missing, .. } { fail @no_hunt() }
  json.decode_saved<Hunt>(saved) catch e { fail Problem.damaged(e) }
}

fn Folder.no_hunt(self) -> Problem { :no_hunt(@top.display()) }
