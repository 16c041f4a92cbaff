// Moves pictures to their new places, all of them or none, whatever interrupts it.
//
// Many of the new names may still be held by other pictures. So every picture that has to move is
// first set aside in a holding folder, under its position in the register. Then the new register
// is saved, which is the moment at which the correction takes effect, and the pictures are put
// where it says. Recovery is that last step alone: by the old register it undoes the correction,
// and by the new one it finishes it.
import io
import ./layout { is_same_file }
import ./register { Place, Register, have_same_labels }
import ./well { Refusal, Well }

const holding_folder = ".refile-holding"

pub data Move { position: Int, from: Place, to: Place }

pub type Plan { before: Register, pub readonly after: Register, pub readonly moves: List<Move> }
  claim have_same_labels(@before, @after)
  // The moves are just the pictures whose place changes, each of them once.
  claim every move in @moves {
    0 <= move.position < @before.pictures.size
      and move.from == @before.pictures[move.position].place
      and move.to == @after.pictures[move.position].place
      and move.from != move.to
  }
  claim every position, picture in @before.pictures {
    picture.place == @after.pictures[position].place
      or any move in @moves { move.position == position }
  }
  claim @moves.all_distinct(move => move.position)

pub fn Plan.new(take before: Register, take after: Register) -> Plan {
  require before.pictures.size == after.pictures.size
  proved require have_same_labels(before, after)
  claim result.before == before and result.after == after

  var moves = List<Move>()
  for position, picture in before.pictures {
    // The moves so far are of earlier pictures, so no position is repeated.
    invariant moves.all_distinct(move => move.position)
      and every move in moves { move.position < position }

    to = after.pictures[position].place
    if to != picture.place { moves.push(Move { position, from: picture.place, to }) }
  }

  Plan { before, after, moves }
}

pub fn Plan.summary(self) -> Text {
  "{@moves.size.with_commas()} of {@after.pictures.size.with_noun("picture", "pictures")}"
}

pub fn is_unfinished(well: Well) -> Bool { well.folder.exists(holding_folder) }

pub fn carry_out(well: Well, plan: Plan) {
  // Undoing has to know about any pictures that were moved by hand.
  well.save(plan.before)

  {
    set_aside(well.folder, plan.moves)
    well.save(plan.after)
  } catch failure {
    // If this fails too, the first failure is the one to report, and the next run recovers.
    recover(well) catch _ {}
    fail failure
  }

  put_in_place(well.folder, plan.after)
}

pub fn recover(well: Well) {
  claim before put_in_place(_, register) {
    (any io.Folder.sync(_, synced) returned _ { synced == "" })
      and last Well.load returned saved
      and register == saved
  }

  if not is_unfinished(well) { return }

  // The run that saved the register may have stopped before it was safely on the disk.
  well.folder.sync()
  put_in_place(well.folder, well.load())
}

fn set_aside(folder: io.Folder, moves: [Move]) {
  // A folder that can't be made has to fail while the correction can still be undone.
  for layer in Set.of(moves.map(move => move.to.layer)) { folder.make_folders(layer) }
  folder.make_folders(holding_folder)
  for move in moves {
    folder.rename_new(move.from.path(), "{holding_folder}/{move.position}", durable: false)
  }

  // New names reach the disk before the removal of old ones, here and in `put_in_place`.
  folder.sync(holding_folder)
  for layer in Set.of(moves.map(move => move.from.layer)) { folder.sync(layer) }
}

fn put_in_place(folder: io.Folder, register: Register) {
  layers = Set.of(register.pictures.map(picture => picture.place.layer))
  for layer in layers { folder.make_folders(layer) }
  var taken = List<(Text, Text)>()
  for name in folder.list_names(holding_folder) {
    held = "{holding_folder}/{name}"
    to = destination(register, name)
      else fail Refusal { message: "{folder.name_of(held)} isn't in the register" }
    folder.rename_new(held, to, durable: false) catch io.Error { reason: :exists, .. } {
      taken.push((held, to))
    }
  }

  for layer in layers { folder.sync(layer) }
  for (held, to) in taken { drop_second_name(folder, held, to) }
  folder.sync(holding_folder)
  _ = folder.remove_folder_if_empty(holding_folder)
}

fn destination(register: Register, held_name: Str) -> Text? {
  register.pictures.get(try held_name.to_int())?.place.path()
}

// A move that was cut short can leave one file under both names. Any other file is someone else's.
fn drop_second_name(folder: io.Folder, held: Str, placed: Str) {
  claim before io.Folder.remove(_, removed, _) { is_same_file(_, removed, placed) returned true }
  claim never uses files except [files.read, io.Folder.remove]

  if not is_same_file(folder, held, placed) { fail in_the_way(folder, placed) }
  folder.remove(held)
}

pub fn in_the_way(folder: io.Folder, path: Str) -> Refusal {
  Refusal { message: "{folder.name_of(path)} is in the way: move it elsewhere, and try again" }
}
