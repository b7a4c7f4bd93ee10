// plywood [--shop FOLDER] [--print]
//
// Lays out parts on sheets of plywood, and finds an order of edge-to-edge saw cuts.
import cli
import io
import settings
import system
import ./cut_list
import ./dialogs
import ./failure { Failure }
import ./project { Project }
import ./saving { ShopFile }
import ./storage
import ./window

// Lays out parts on sheets of plywood, and finds an order of edge-to-edge saw cuts.
data Options {
  shop: cli.File?,  // the folder for projects and leftovers, in place of ~/plywood-shop
  print: Bool,      // print the open project's cuts, and exit
}

Options is cli.Cli { shop as "--shop FOLDER" }

// Files are reached only through these, and the shop is saved only while it's on the screen.
claim never uses storage.save except [window.run]
claim never uses storage.save except [ShopFile.write]

claim never uses files except [
  storage.load,
  storage.may_be_missing,
  storage.restore_folder,
  storage.save,
  storage.save_aside,
  storage.claim_folder,
  storage.save_cut_list,
]

// A sheet is marked as cut only from the question that asks about it.
claim never uses Project.mark_cut except [dialogs.finish_dialog]

fn shop_folder(options: Options) -> Path {
  if options.shop is some(named) { return named.path() }
  home = settings.path("HOME/plywood-shop") catch e { fail Failure { message: "{e}" } }
  home else fail Failure { message: "HOME isn't set, so name a folder with --shop" }
}

fn print_to_stdout(folder: Path) {
  // **A list is printed only from a file that was read,** and printing creates nothing.
  claim before io.write_stdout(_) { io.read returned _ }
  claim never uses files except [files.read]

  shop = saving.read_shop(folder)
    else fail Failure { message: "there's no shop in {system.unquoted_line(folder.display())}" }
  io.write_stdout(cut_list.of(shop.project, shop.units)) catch e {
    fail Failure { message: "can't print: {e}" }
  }
}

fn run(options: Options) -> u8 {
  folder = shop_folder(options)
  if options.print {
    print_to_stdout(folder)
    return 0
  }

  match window.run(folder) {
    :quit => 0
    :interrupted => 130  // as a shell reports Ctrl-C
  }
}

fn main() -> u8 {
  options = cli.read<Options>("plywood") catch e { return cli.report(e) }
  run(options) catch failure { io.report(1, "plywood: {failure.message}") }
}
