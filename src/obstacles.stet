// Finds what would stop a plan halfway, before any picture has moved.
import system
import unix { FileInfo }
import ./layer_name { BadName }
import ./moves { Move, in_the_way }
import ./survey { Survey }
import ./well { Refusal, Well }

const max_name_bytes = 255  // Linux's NAME_MAX

pub fn check(well: Well, survey: Survey, moves: [Move]) {
  for layer in Set.of(moves.flat_map(move => [move.from.layer, move.to.layer])) {
    check_folder(well, survey, layer)
  }

  // On a disk that ignores case, a picture may hold a new name under another spelling. So the
  // pictures that will make room are known by their inodes.
  leaving = Set.of(moves.filter_map(move => well.folder.stat(move.from.path())?.inode))
  for move in moves {
    if system.raw_name_bytes(move.to.name).size > max_name_bytes {
      fail Refusal { message: "the new name of {move.from.path()} would be too long" }
    }

    if well.folder.stat(move.to.path()) is some(holder) and not leaving.has(holder.inode) {
      fail in_the_way(well.folder, move.to.path())
    }
  }
}

fn check_folder(well: Well, survey: Survey, layer: Str) {
  found = well.folder.stat(layer) else return
  layer_name.check_on_disk(well.folder, layer) catch BadName(e) {
    fail Refusal { message: e.message() }
  }

  if not survey.folders.has(layer) { fail in_the_way(well.folder, layer) }
  if well.folder.stat()?.device != found.device { fail well.folder.error(layer, :cross_device) }
  if FileInfo.check_access("{well.path}/{layer}", :write) is :failed(reason) {
    fail well.folder.error(layer, reason)
  }
}
