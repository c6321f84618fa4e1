// Folders and sidecars that are moved during a run.
import sim
import system
import server/scenarios { CommandResult, read_file, run_command, write_file }
import ../main { new_photo, old_photo, with_tool }
import ../samples { studio }

// Runs the command, and renames something just before one of its file operations. Returns none if
// the run doesn't have that many.
fn run_with_rename(command: Str, operation: Int, from: Str, to: Str) -> CommandResult? {
  (result, paused) = sim.pause_at_file_operation(
    operation,
    1m,
    () => run_command(command),
    _ => scenarios.main_host().edit_disk(disk => {
      with Fs, Disk, FileInfo, FileControl = edit disk {
        expect Fs.rename(:path(system.any_path(from)), :path(system.any_path(to))) is :done
      }
    }),
  )

  if paused is none { none } else { result }
}

const library: List<Text> = [
  "lib/a/1.xmp", "lib/b/2.xmp", "lib/b/3.xmp", "lib/b/day/4.xmp", "lib/b/night/5.xmp",
  "lib/c/6.xmp",
]

// Moves something at each point of a run in turn, and returns how often a save undid the move.
fn check_move(command: Str, from: Str, to: Str) -> Int {
  is_saving = command.contains("--apply")
  var operation = 0, is_over = false, undone = 0
  while not is_over {
    operation += 1
    with_tool(studio, () => {
      for name in library { write_file(name, old_photo()) }
      result = run_with_rename(command, operation, from, to) else {
        is_over = true
        return
      }

      if read_file(from) is not none {
        undone += 1
        return
      }

      for name in library {
        if name.starts_with(from) and result.exit_code == 3 { continue }
        now = name.replace(from, to)
        expect result.stdout.lines().any(line => line == name or line == now)
        expect read_file(now) == if is_saving { new_photo() } else { old_photo() }
      }

      if result.exit_code == 3 {
        expect result.stderr.starts_with("keyword-tree: {from}: ")
        expect result.stderr.lines().size == 1 and result.stdout.contains(" 1 failed.\n")
        if not is_saving {
          expect result.stderr.ends_with("{from}: no such file or folder\n")
        }
      } else {
        expect result.exit_code == 0 and result.stderr == ""
        verb = if is_saving { "changed" } else { "would change" }
        expect result.stdout.contains("\n6 sidecars: 6 {verb}, 0 to review, 0 failed.\n")
      }
    })
  }

  undone
}

test "wherever and whenever a folder is moved, it's done or is one failure" with scenarios {
  set_time_limit(120s)
  (from, to) = each(
    ("lib/b", "lib/b done"),
    ("lib/b", "lib/a/b"),
    ("lib/b", "lib/c/b"),
    ("lib/c", "lib/c done"),
  )

  expect check_move(each("tree.txt lib", "tree.txt lib --apply"), from, to) == 0
}

test "a folder that's moved from one named folder to another is done or is one failure"
    with scenarios {
  to = each("lib/a/day", "lib/c/day")
  expect check_move("tree.txt lib/a lib/b lib/c", "lib/b/day", to) == 0
}

test "a moved sidecar is done or is one failure, unless it was just being replaced" with scenarios {
  set_time_limit(120s)
  to = each("lib/b/2 done.xmp", "lib/a/2.xmp", "lib/c/2.xmp")
  expect check_move("tree.txt lib", "lib/b/2.xmp", to) == 0

  // A save renames four operations after it last sees that the old file is there.
  expect check_move("tree.txt lib --apply", "lib/b/2.xmp", to) == 4
}
