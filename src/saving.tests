import io
import system { FakeDisk }
import ./app { App }
import ./forms
import ./sample_shops { scattered_shop }

const shop_file = "shop/shop.json"

// What can happen between one save and the next.
type Mishap =
  | change
  | undo
  | replace_file
  | restore_backup(u8)
  | damage_file
  | remove_file
  | put_file_back
  | fail_before_rename
  | fail_after_rename
  | mend_disk

test "what others write is never saved over, and nothing else stops a save" (mishaps: List<Mishap>)
    with Fs, Disk, FileInfo, FileControl = FakeDisk.new() {
  io.make_folders("shop")
  storage.save("shop", scattered_shop(0))
  (opened, opened_file) = open("shop")
  var app = App.new(opened), file = opened_file

  // The file as this window last left it, and what somebody else has put in its place.
  var own = copy Fs.files[shop_file], foreign: List<u8>? = none, is_disk_sound = true
  var backups: List<List<u8>> = [own]
  for at, mishap in mishaps {
    match mishap {
      :change => app.submit(forms.rename_project("take {at}"))
      :undo => app.undo()
      :replace_file => foreign = copy json.encode(scattered_shop(u64(at + 1))).bytes
      // Straight after a failed save, no program could tell the last file from one that's put back.
      :restore_backup(which) => if file.is_saved(app.shop) {
        backup = backups[which % backups.size]
        if backup != own { foreign = backup }
      }
      :damage_file => foreign = copy "shopping list".bytes
      :remove_file => {
        _ = Fs.files.swap_remove(shop_file)
        foreign = none
      }
      :put_file_back => {
        Fs.files[shop_file] = own
        foreign = none
      }
      :fail_before_rename => (Disk.syncs_before_failure, is_disk_sound) = (0, false)
      :fail_after_rename => (Disk.syncs_before_failure, is_disk_sound) = (1, false)
      :mend_disk => (Disk.syncs_before_failure, is_disk_sound) = (none, true)
    }

    if foreign is some(contents) { Fs.files[shop_file] = contents }
    had_changes = not file.is_saved(app.shop)
    file.save_changes(app.shop) catch _ {}

    if foreign is some(contents) {
      expect Fs.files[shop_file] == contents
      if had_changes { expect not file.is_saved(app.shop) }
      continue
    }

    if Fs.files.get(shop_file) is some(contents) { own = contents }
    backups.push_unique(own)
    if had_changes and is_disk_sound {
      expect file.is_saved(app.shop) and storage.load("shop") == app.shop
    }
  }

  // Her work ends up in the folder, unless it had been saved and something else then replaced it.
  Disk.syncs_before_failure = none
  had_changes = not file.is_saved(app.shop)
  file.finish(app.shop) catch _ {}
  work = json.encode(app.shop).into_bytes()
  expect Fs.files.get(shop_file) == (foreign else work)
  expect Fs.files.get("shop/shop unsaved 1.json")
    == if foreign is not none and had_changes { some(work) } else { none }
}
