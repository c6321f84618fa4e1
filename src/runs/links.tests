// Links inside a searched folder, which a run never follows.
import file_details
import system
import server/scenarios { CommandResult, read_file, run_command, write_file }
import ../main { changes_to_a, new_photo, old_photo, with_tool }
import ../samples { studio }

pub fn make_link(at: Str, target: Str) {
  scenarios.main_host().edit_disk(disk => {
    with Fs, Disk, FileInfo, FileControl = edit disk {
      file_details.make_symlink(system.any_path(target), system.any_path(at))
    }
  })
}

test "a link to a folder, or to nowhere, is one failure, and the rest are done" with scenarios {
  with_tool(studio, () => {
    for name in ["archive/b.xmp", "archive/c.xmp", "shoot/.trash/d.xmp"] {
      write_file(name, old_photo())
    }

    name = each("shoot/old", "shoot/old.cr3", "shoot/old.xmp")
    make_link(name, each("../archive", "/here/archive", "..", ".trash", "/unplugged", "a.xmp/b"))
    expect run_command("tree.txt shoot --apply") == CommandResult {
      exit_code: 3,
      stdout: changes_to_a + "2 sidecars: 1 changed, 0 to review, 1 failed.\n",
      stderr: "keyword-tree: {name}: it's a symbolic link, which isn't followed\n",
    }

    expect read_file("archive/b.xmp") == old_photo()
  })
}

test "a link is no failure if its folder is searched anyway" with scenarios {
  with_tool(studio, () => {
    write_file("archive/2026/b.xmp", old_photo())
    make_link("shoot/old", "../archive/2026")
    make_link("shoot/self.xmp", ".")
    paths = each("shoot shoot/old", "shoot/old shoot", "shoot archive", ".")

    // Unlike the built program, the simulated one can't save through a named link that's inside
    // another operand. test/files.sh does that.
    result = run_command("tree.txt {paths}")
    expect result.exit_code == 0 and result.stderr == ""
    expect result.stdout.contains("\n2 sidecars: 2 would change, 0 to review, 0 failed.\n")
  })
}

test "hidden links, and links to other files, are passed over" with scenarios {
  with_tool(studio, () => {
    write_file("raws/a.cr3", "raw")
    make_link("shoot/a.cr3", "../raws/a.cr3")
    make_link("shoot/.raws", "../raws")
    make_link("shoot/.gone", "/unplugged")
    expect run_command("tree.txt shoot --apply")
      == CommandResult { stdout: changes_to_a + "1 sidecar: 1 changed, 0 to review, 0 failed.\n" }
  })
}

pub table Folder | path: Str {
  top            | "lib"
  shoot          | "lib/a"
  day            | "lib/a/1"
  trash          | "lib/a/.trash"
  in_trash       | "lib/a/.trash/1"
  namesake       | "lib/ab"
  drive          | "drive"
}

type Target = folder(Folder) | raw | nowhere | itself
type Link { place: Folder, target: Target, is_hidden: Bool }
type Links = List<Link> where it.size <= 6
type Folders = List<Folder> where 1 <= it.size <= 3

pub fn is_searched(folder: Folder, named: [Folder]) -> Bool {
  named.any(
    top => "{folder.path}/".strip_prefix("{top.path}/") is some(below) and not below.has('.')
  )
}

test "each folder that a run comes across is either done or reported" (links: Links, named: Folders)
    with scenarios {
  with_tool(studio, () => {
    write_file("a.cr3", "raw")
    for folder in Folder.all { write_file("{folder.path}/a.xmp", old_photo()) }
    var missed = List<Text>()
    for at, link in links {
      name = "{link.place.path}/{if link.is_hidden { "." } else { "" }}link{at}"
      (target, needs_report) = match link.target {
        :folder(folder) => ("/here/{folder.path}", not is_searched(folder, named))
        :raw => ("/here/a.cr3", false)
        :nowhere => ("/unplugged", true)
        :itself => ("/here/{name}", true)
      }

      make_link(name, target)
      if needs_report and not link.is_hidden and is_searched(link.place, named) {
        missed.push("keyword-tree: {name}: it's a symbolic link, which isn't followed")
      }
    }

    result = run_command("tree.txt {named.map(folder => folder.path).join(" ")} --apply")
    expect result.exit_code == if missed.is_empty() { 0 } else { 3 }
    expect result.stderr.lines().sorted().join("\n") == missed.sorted().join("\n")
    expect result.stdout.ends_with(" {missed.size} failed.\n")
    for folder in Folder.all {
      expect read_file("{folder.path}/a.xmp")
        == if is_searched(folder, named) { new_photo() } else { old_photo() }
    }
  })
}

test "links and other failures are reported in the order that they were found" with scenarios {
  with_tool(studio, () => {
    write_file("more/locked/b.xmp", old_photo())
    make_link("shoot/drive", "/unplugged")
    make_link("more/drive", "/unplugged")
    scenarios.main_host().edit_disk(disk => disk.denied = ["more/locked/b.xmp"])
    expect run_command("tree.txt shoot more").stderr == """
      keyword-tree: shoot/drive: it's a symbolic link, which isn't followed
      keyword-tree: more/locked: access is denied
      keyword-tree: more/drive: it's a symbolic link, which isn't followed

      """
  })
}
