// Where the snapshots' files are kept. It's a port so that a test can make it slow or unwilling.
//
// This uses Storage itself, and not storage.records, so that the claims in app.stet see every
// write, and so that each write says whether it worked.
pub const folder = "snapshots/"

// `text` is none if the file can't be read.
pub data Entry { id: Text, text: Text? }

pub port Shelf {
  list() within forever -> listed(List<Entry>) | refused

  // This never writes over a file that's already there.
  add(id: Str, text: Str) keeps within forever -> done | refused
  erase(id: Str) keeps within forever -> done | refused
}

pub data BrowserShelf {}

pub BrowserShelf is Shelf {
  fn list(self) -> Shelf.list {
    files = await Storage.files(folder) else return :refused
    :listed(await all_of(files, ((key, file)) => await read_file(key, file)))
  }

  fn add(self, id: Str, text: Str) -> Shelf.add {
    if await write_new_file("{folder}{id}", text) { :done } else { :refused }
  }

  fn erase(self, id: Str) -> Shelf.erase {
    if await erase_file("{folder}{id}") { :done } else { :refused }
  }
}

fn read_file(key: Str, file: File) -> Entry {
  Entry { id: key[folder.size..], text: await Files.read_text(file) }
}

fn write_new_file(key: Str, text: Str) -> Bool {
  if await Storage.get_file(key) is not :missing { return false }
  await Storage.set_file(key, Files.from_bytes(key, "application/json", text))
}

fn erase_file(key: Str) -> Bool { await Storage.set_file(key, none) }
