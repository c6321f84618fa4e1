// Finds the sidecars in the folders and files that the command line names.
import io
import system

// A folder or a file on the command line.
pub type Operand { path: Path, real: Text, pub readonly is_folder: Bool }

pub fn Operand.new(path: Path) -> Operand {
  stat = io.stat(path) else fail io.error(path, :missing)
  Operand { path, real: io.real_path(path), is_folder: stat.kind is :folder }
}

// A search follows no links, so a name below a real path is real too.
fn Operand.real_path(self, below: Str) -> Text {
  if below.is_empty() { @real } else { "{@real.trim_suffix("/")}/{below}" }
}

// What the operands hold. Everything goes by its real path, so what's named twice counts once.
pub type Found {
  pub readonly sidecars: Map<Text, Path>,
  pub readonly failures: Map<Text, io.Error>,
  folders: Map<Text, Path>,
}

pub fn find_sidecars(operands: [Operand]) -> Found {
  // What's moved during one pass can slip into a folder that has been listed. The other finds it.
  var search = Search {}
  for _ in 0..2 {
    for operand in operands { search.add(operand) }
  }

  Found {
    failures: search.failures(),
    sidecars: take search.sidecars,
    folders: take search.folders,
  }
}

// Returns the real path of what a failure is down to, and its message. If a searched folder above
// it has gone, that's the outermost such folder, so that all of its photos are one failure.
pub fn Found.cause_of(self, real: Str, message: Str) -> (Text, Text) {
  for at, byte in real.bytes {
    if byte == '/' and @folders.get(real[..at]) is some(folder) and is_gone(folder) {
      return (real[..at], io.error(folder, :missing).unquoted())
    }
  }

  (real, message)
}

// A search that's under way, with what it has come across by real path.
type Search {
  sidecars: Map<Text, Path> = Map(),
  folders: Map<Text, Path> = Map(),
  skipped: Map<Text, Skipped> = Map(),
  // What's known to be neither a folder nor a link, and needs no second look.
  files: Set<Text> = Set(),
}

// Something that the search didn't go into.
type Skipped = link(Path) | unreadable(io.Error)

// `name` is its path below an operand. `kind` is none if it went after its folder was listed.
type Entry { name: Text, path: Path, kind: system.FileKind? }

fn Search.add(edit self, top: Operand) {
  if not top.is_folder {
    _ = @sidecars.get_or_insert(top.real, top.path)
    return
  }

  _ = @folders.get_or_insert(top.real, top.path)
  for entry in @walk(top) {
    real = top.real_path(entry.name)
    match entry.kind {
      // Whatever its name, it may have been a folder.
      none => @skipped.put(real, :unreadable(io.error(entry.path, :missing)))
      some(:link) => @skipped.put(real, :link(entry.path))
      some(:folder) => _ = @folders.get_or_insert(real, entry.path)
      else => {
        @files.add(real)
        if is_xmp(entry.name) { _ = @sidecars.get_or_insert(real, entry.path) }
      }
    }
  }
}

// Returns what's below the operand, sorted by name. io.walk would pass over whatever vanishes.
fn Search.walk(edit self, top: Operand) -> List<Entry> {
  var found = List<Entry>()
  var pending: List<Entry> = [Entry { name: "", path: top.path, kind: :folder }]
  while pending.pop() is some(folder) {
    entries = @entries_in(top, folder) catch e {
      @skipped.put(top.real_path(folder.name), :unreadable(e))
      continue
    }

    pending += entries.filter(entry => entry.kind is some(:folder)).reversed()
    found += entries
  }

  found.sort_by(entry => entry.name[..])
  found
}

// Leaves out hidden names, and the files that are already known.
//
// Each pass of the search needs both calls. Only io.list says what kind of thing each name is, but
// it silently leaves out one that vanishes meanwhile, so the names come from io.list_names.
fn Search.entries_in(self, top: Operand, folder: Entry) -> List<Entry> {
  real = top.real_path(folder.name)
  names = io.list_names(folder.path)
    .filter(last => not is_hidden(last) and not @files.has("{real}/{last}"))
  if names.is_empty() { return [] }
  kinds = Map.of(io.list(folder.path), entry => (entry.name, entry.stat.kind))
  names.map(last => {
    name = if folder.name.is_empty() { last } else { "{folder.name}/{last}" }
    path = top.path.inside(name) else panic("a listed name is inside its folder")
    Entry { name, path, kind: kinds.get(last) }
  })
}

// Links are judged once the search is over, since any operand may be the folder that one leads to.
fn Search.failures(self) -> Map<Text, io.Error> {
  var failures = Map<Text, io.Error>()
  for real, skipped in @skipped {
    match skipped {
      :unreadable(error) => failures[real] = error
      :link(link) => if not @is_harmless(link) { failures[real] = io.error(link, :link) }
    }
  }

  failures
}

// Returns true if no photo is missed by passing over the link. This only looks at what it leads to,
// and never opens that. What can't be looked at may be a folder on a drive that's unplugged.
fn Search.is_harmless(self, link: Path) -> Bool {
  target = link.any_links()
  stat = (io.stat(target) catch _ { none }) else return false
  if stat.kind is not :folder { return not is_xmp(link.display()) }
  @folders.has(io.real_path(target)) catch _ { false }
}

// A folder that can't be looked at may still be there.
fn is_gone(folder: Path) -> Bool {
  (io.stat(folder) is none) catch _ { false }
}

pub fn is_xmp(name: Str) -> Bool { name.lower_ascii().ends_with(".xmp") }

// This leaves out trash folders, and the ._NAME.xmp files that a Mac puts on memory cards.
fn is_hidden(name: Str) -> Bool { name.starts_with(".") }
