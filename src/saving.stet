// The rules for saving: when shop.json may be replaced, and where work goes if it can't be.
import json
import ./failure { Failure }
import ./shop { Shop }
import ./storage

// A shop's shop.json, as one window knows it.
pub type ShopFile { folder: Path, contents: Contents }

type Contents =
  // No file has been read or written. This new shop needs none until it's changed.
  | unwritten(Frozen<Shop>)
  // The shop that the window last read or saved.
  | saved(Frozen<Shop>)
  // A save failed, and may have replaced the file or not. These are the shop that the window last
  // read or saved, if there is one, and each that it has tried to save since.
  | in_doubt(List<Frozen<Shop>>)

spec fn counts_as_saved(file: ShopFile, shop: Shop) -> Bool {
  file.contents == :saved(Frozen.of(shop)) or file.contents == :unwritten(Frozen.of(shop))
}

// This window may have left that shop in the file. If any other turns up there, even one that it
// saved earlier, something else has put it there.
spec fn is_own(file: ShopFile, shop: Shop) -> Bool {
  file.contents == :saved(Frozen.of(shop))
    or (file.contents is :in_doubt(tried) and tried.has(Frozen.of(shop)))
}

type ChangedOutside {}

ChangedOutside is Shown {
  fn text(self) -> LogLine {
    "shop.json was changed outside this window. Start again to open it."
  }
}

// Returns none if the folder has no shop.json.
pub fn read_shop(folder: Path) -> Shop? {
  storage.load(folder) catch e { fail Failure { message: "can't read shop.json: {e}" } }
}

// Returns the shop that's in the folder, or a new one if there's none.
pub fn open(folder: Path) -> (Shop, ShopFile) {
  if read_shop(folder) is some(shop) {
    return (shop, ShopFile { folder, contents: :saved(Frozen.of(shop)) })
  }

  shop = Shop.new()
  (shop, ShopFile { folder, contents: :unwritten(Frozen.of(shop)) })
}

pub fn ShopFile.is_saved(self, shop: Shop) -> Bool {
  claim result == counts_as_saved(self, shop)

  match @contents {
    :unwritten(known) | :saved(known) => known.value == shop
    :in_doubt(_) => false
  }
}

pub fn ShopFile.save_changes(edit self, shop: Shop) {
  // **Work counts as saved only if the latest save wrote it, and succeeded.**
  claim if succeeds {
    counts_as_saved(self, shop)
      and (counts_as_saved(old self, shop)
        or any storage.save(_, written) returned _ { written == shop })
  }

  claim if fails { @contents is :in_doubt(_) }

  if not @is_saved(shop) { @write(shop) }
}

// Replaces shop.json, unless something else has changed it.
fn ShopFile.write(edit self, shop: Shop) {
  // **Once a save has succeeded, no earlier one counts as this window's own.**
  claim if succeeds {
    @contents == :saved(Frozen.of(shop))
      and any storage.save(_, written) returned _ { written == shop }
  } else {
    @contents is :in_doubt(_)
  }

  // **A save replaces only this window's own work.**
  claim before storage.save(_, _) {
    last storage.load(_) returned found and if found is some(held) { is_own(old self, held) }
  }

  // A read that finds its own work settles which it was, even if the save then fails.
  claim every storage.load(_) returned found {
    if found is some(held) and is_own(old self, held) {
      every other: Shop {
        if is_own(self, other) { other == held or other == shop }
      }
    }
  }

  claim every other: Shop {
    if is_own(self, other) { is_own(old self, other) or other == shop }
  }

  var own: List<Frozen<Shop>> = match @contents {
    :unwritten(_) => []
    :saved(known) => [known]
    :in_doubt(tried) => tried
  }

  @contents = :in_doubt(own)

  // The lock doesn't keep out an editor, a restored backup or a sync from another computer.
  found = storage.load(@folder) catch json.Error(_) { fail ChangedOutside {} }
  if found is some(held) {
    if not own.has(Frozen.of(held)) { fail ChangedOutside {} }
    own = [Frozen.of(held)]
  }

  written = Frozen.of(shop)
  own.push_unique(written)
  @contents = :in_doubt(own)
  storage.save(@folder, shop)
  @contents = :saved(written)
}

// Saves what has changed, or the whole shop if its file has gone missing.
fn ShopFile.save_last(edit self, shop: Shop) {
  claim counts_as_saved(old self, shop) or ShopFile.write called or storage.restore_folder failed _
  claim if succeeds { counts_as_saved(self, shop) }

  // **A shop that was read or saved is written again, unless its file is still there.**
  claim if succeeds and (old @contents) is not :unwritten(_) {
    storage.may_be_missing returned false
      or any storage.save(_, written) returned _ { written == shop }
  }

  if @contents is :unwritten(_) and @is_saved(shop) { return }
  if not storage.may_be_missing(@folder) { return @save_changes(shop) }
  storage.restore_folder(@folder)
  @write(shop)
}

// Saves for the last time, as the program ends.
pub fn ShopFile.finish(edit self, shop: Shop) {
  // **Work that can't be saved goes to a new file,** and no other work does.
  claim ShopFile.save_last(_, shop) returned _ or storage.save_aside called
  claim before storage.save_aside(_, kept) { ShopFile.save_last failed _ and kept == shop }

  @save_last(shop) catch e {
    // The file comes first, since the terminal may have gone.
    outcome = keep_unsaved(@folder, shop)
    Console.print(json.encode(shop))
    fail Failure {
      message: "can't save, so the text for shop.json is printed above, and {outcome}: {e}",
    }
  }
}

// Returns words that say where the work is kept, or why it isn't.
fn keep_unsaved(folder: Path, shop: Shop) -> LogLine {
  path = storage.save_aside(folder, shop) catch e {
    return "can't be written to a new file either ({e})"
  }

  "kept in {path.display()}"
}
