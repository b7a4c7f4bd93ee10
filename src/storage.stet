// Keeps the shop in one file, so that a project and the rack are always saved together.
import codec
import io
import json
import sha256
import ./shop { Shop }

// The most bytes of a project's name that go into the name of its cut list.
const max_whole_name = 100

// Returns none if there's no file. One that can't be read is a failure, because saving a new shop
// over it would erase the old one.
pub fn load(folder: Path) -> Shop? {
  claim never uses files except [files.read]
  claim if succeeds {
    if result is none {
      io.read failed io.Error { reason: :missing, .. }
    } else {
      io.read returned _
    }
  }

  saved = io.read("{folder}/shop.json") catch io.Error { reason: :missing, .. } { return none }
  json.decode_saved<Shop>(saved)
}

// Returns false if shop.json is there, or if the program isn't allowed to look at what's there.
pub fn may_be_missing(folder: Path) -> Bool {
  claim never uses files except [files.read]

  found = io.stat("{folder}/shop.json") catch e { return e.reason is not :denied }
  found is none
}

// Makes the folder again if it has been deleted.
pub fn restore_folder(folder: Path) {
  if not io.exists(folder) { io.make_folders(folder) }
}

pub fn save(folder: Path, shop: Shop) {
  // **The file is replaced whole by text that spells this shop, and synced.**
  claim never uses files except [io.save]
  claim before io.save(_, text, durable) { durable and json.spells(text, shop) }
  claim if succeeds { io.save returned _ }

  io.save("{folder}/shop.json", json.encode(shop))
}

// Writes the shop to a new file beside shop.json, with the lowest number that's free, and returns
// where it is.
pub fn save_aside(folder: Path, shop: Shop) -> Path {
  // **It replaces no file,** and the new one is written whole, with text that spells this shop.
  claim never uses files except [files.read, io.save_new]
  claim before io.save_new(_, text) { json.spells(text, shop) }
  claim if succeeds { io.save_new returned _ }

  text = json.encode(shop)
  var number = 0
  loop {
    number += 1
    path: Path = "{folder}/shop unsaved {number}.json"
    io.save_new(path, text) catch io.Error { reason: :exists, .. } { continue }
    return path
  }
}

// Keeps other windows out of the shop for as long as the result is held. Two of them could each
// use the same leftover, and would save over each other's work.
pub fn claim_folder(folder: Path) -> io.Lock {
  io.make_folders(folder)
  io.lock("{folder}/", wait: 0s)
}

// Writes a project's cut list beside the shop, and returns where it is.
pub fn save_cut_list(folder: Path, project_name: Str, text: Str) -> Path {
  path: Path = "{folder}/{file_stem(project_name)} cuts.txt"
  io.save(path, text)
  path
}

// A name that can't go whole into a file's name gets a digest of itself, to tell it from others
// that begin alike. That's padded to be longer than any whole name, so no project can be called
// that.
fn file_stem(project_name: Str) -> Text {
  start = project_name.first_bytes(max_whole_name)
    .replace("/", "-")
    .replace("\\", "-")
    .replace("\x00", "-")
  if start == project_name { return start }
  digest = codec.hex(sha256.sha256(project_name))
  "{start} ".pad_end(max_whole_name + 1 - digest.size, '_') + digest
}
