// A well's folder, locked against other runs, and the register that's kept in it.
import io
import json
import ./layout { register_file }
import ./register { Register }

pub type Well { pub readonly path: Path, pub readonly folder: io.Folder, _lock: io.Lock }

// A reason to stop, in words for the user.
pub data Refusal { message: Text }

pub fn Well.open_to_read(path: Path) -> Well {
  folder = io.Folder.open_to_read(path)
  lock = folder.lock(shared: true)
  Well { path, folder, _lock: lock }
}

pub fn Well.open_to_edit(path: Path) -> Well {
  folder = io.Folder.open_to_edit(path)
  lock = folder.lock()
  Well { path, folder, _lock: lock }
}

pub fn Well.load(self) -> Register {
  saved = @folder.read(register_file) catch io.Error { reason: :missing, .. } { return Register {} }
  json.decode_saved<Register>(saved) catch e {
    fail Refusal { message: "{@folder.name_of(register_file)} is damaged: {e}" }
  }
}

pub fn Well.save(self, register: Register) {
  @folder.save(register_file, json.pretty(json.encode(register)) + "\n")
}
