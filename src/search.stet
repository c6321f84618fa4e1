// Finds the sidecars in the folders and files that the command line names.
import io
import system

// What the operands hold. Everything goes by its real path, so what's named twice counts once.
pub type Search {
  pub readonly sidecars: Map<Text, Path> = Map(),
  pub readonly failures: Map<Text, io.Error> = Map(),
  folders: Map<Text, Path> = Map(),
  links: Map<Text, Path> = Map(),
  // What's known to be neither a folder nor a link, and needs no second look.
  files: Set<Text> = Set(),
}

// `name` is its path below an operand. `kind` is none if it went after its folder was listed.
type Entry { name: Text, path: Path, kind: system.FileKind? }

pub fn find_sidecars(operands: [Operand]) -> Search {
  // What's moved during one pass can slip into a folder that has been listed. The other finds it.
  var search = Search {}
  for _ in 0..2 {
    for operand in operands { search.add(operand) }
  }

  // This comes last, since any operand may be the folder that a link leads to.
  search.failures.retain(
    (real, _) => not (search.links.get(real) is some(link) and is_harmless(link, search.folders))
  )
  search
}

pub type Operand { path: Path, real: Text, pub readonly is_folder: Bool }

pub fn Operand.new(path: Path) -> Operand {
  stat = io.stat(path) else fail io.error(path, :missing)
  Operand { path, real: io.real_path(path), is_folder: stat.kind is :folder }
}

// A search follows no links, so a name below a real path is real too.
fn Operand.real_path(self, below: Str) -> Text {
  if below.is_empty() { @real } else { "{@real.trim_suffix("/")}/{below}" }
}

fn Search.add(edit self, top: Operand) {
  if not top.is_folder {
    _ = @sidecars.get_or_insert(top.real, top.path)
    return
  }

  _ = @folders.get_or_insert(top.real, top.path)
  for entry in @walk(top) {
    real = top.real_path(entry.name)
    match entry.kind {
      // Whatever its name, it may have been a folder.
      none => @failures.put(real, io.error(entry.path, :missing))
      some(:folder) => _ = @folders.get_or_insert(real, entry.path)
      some(:link) => {
        @links.put(real, entry.path)
        @failures.put(real, io.error(entry.path, :link))
      }
      else => {
        @files.add(real)
        if is_xmp(entry.name) { _ = @sidecars.get_or_insert(real, entry.path) }
      }
    }
  }
}

// Returns what's below the operand, sorted by name. io.walk would pass over whatever vanishes.
fn Search.walk(edit self, top: Operand) -> List<Entry> {
  var found = List<Entry>()
  var pending: List<Entry> = [Entry { name: "", path: top.path, kind: :folder }]
  while pending.pop() is some(folder) {
    entries = @list(top, folder) catch e {
      @failures.put(top.real_path(folder.name), e)
      continue
    }

    pending += entries.filter(entry => entry.kind is some(:folder)).reversed()
    found += entries
  }

  found.sort_by(entry => entry.name[..])
  found
}

// Leaves out hidden names, and the files that are already known.
fn Search.list(self, top: Operand, folder: Entry) -> List<Entry> {
  real = top.real_path(folder.name)
  names = io.list_names(folder.path)
    .filter(last => not is_hidden(last) and not @files.has("{real}/{last}"))
  if names.is_empty() { return [] }
  kinds = Map.of(io.list(folder.path), entry => (entry.name, entry.stat.kind))
  names.map(last => {
    name = if folder.name.is_empty() { last } else { "{folder.name}/{last}" }
    path = top.path.inside(name) else panic("a listed name is inside its folder")
    Entry { name, path, kind: kinds.get(last) }
  })
}

// Returns the real path of what a failure is down to, and its message. If a searched folder above
// it has gone, that's the outermost such folder, so that all of its photos are one failure.
pub fn Search.cause_of(self, real: Str, message: Str) -> (Text, Text) {
  for at, byte in real.bytes {
    if byte == '/' and @folders.get(real[..at]) is some(folder) and is_gone(folder) {
      return (real[..at], io.error(folder, :missing).unquoted())
    }
  }

  (real, message)
}

// A folder that can't be looked at may still be there.
fn is_gone(folder: Path) -> Bool {
  (io.stat(folder) is none) catch _ { false }
}

// Returns true if no photo is missed by passing over the link. This only looks at what it leads to,
// and never opens that. What can't be looked at may be a folder on a drive that's unplugged.
fn is_harmless(link: Path, searched: Map<Text, Path>) -> Bool {
  target = link.any_links()
  stat = (io.stat(target) catch _ { none }) else return false
  if stat.kind is not :folder { return not is_xmp(link.display()) }
  searched.has(io.real_path(target)) catch _ { false }
}

pub fn is_xmp(name: Str) -> Bool { name.lower_ascii().ends_with(".xmp") }

// This leaves out trash folders, and the ._NAME.xmp files that a Mac puts on memory cards.
fn is_hidden(name: Str) -> Bool { name.starts_with(".") }
