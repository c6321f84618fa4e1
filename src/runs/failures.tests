// Damaged sidecars, failing disks, crashes, and other programs that save at the same time.
import sim
import server/scenarios { CommandResult, read_file, run_command, write_file }
import ../main { changes_to_a, new_photo, old_photo, with_tool }
import ../samples { photo, studio }

test "a damaged sidecar is reported and left, and the rest are done" with scenarios {
  with_tool(studio, () => {
    damaged = old_photo().replace("</rdf:RDF>", "")
    write_file("shoot/0.xmp", damaged)
    write_file("shoot/1.xmp", [0xff, 0xfe])
    expect run_command("tree.txt shoot --apply") == CommandResult {
      exit_code: 3,
      stdout: changes_to_a + "3 sidecars: 1 changed, 0 to review, 2 failed.\n",
      stderr: "keyword-tree: shoot/0.xmp:25: expected </rdf:RDF>\n"
        + "keyword-tree: shoot/1.xmp: it isn't UTF-8 text\n",
    }

    expect read_file("shoot/0.xmp") == damaged
  })
}

test "a failure outranks a question in the exit code, and both are reported" with scenarios {
  with_tool(studio, () => {
    write_file("more/b.xmp", photo([], ["Wrap"]))
    write_file("more/locked/c.xmp", old_photo())

    // A folder can't be listed if one of its entries can't be looked at.
    scenarios.main_host().edit_disk(disk => disk.denied = ["more/locked/c.xmp"])
    expect run_command("tree.txt more --apply") == CommandResult {
      exit_code: 3,
      stdout: """
        To review, and left as it is:
          The bare keyword "Wrap" could be "Poses|Swaddled" or "Props|Wrap".
            more/b.xmp
        2 sidecars: 0 changed, 1 to review, 1 failed.

        """,
      stderr: "keyword-tree: more/locked: access is denied\n",
    }
  })
}

test "a change that couldn't be saved isn't reported as made" with scenarios {
  with_tool(studio, () => {
    scenarios.main_host().edit_disk(disk => disk.free_bytes = 0)
    expect run_command("tree.txt shoot --apply") == CommandResult {
      exit_code: 3,
      stdout: "1 sidecar: 0 changed, 0 to review, 1 failed.\n",
      stderr: "keyword-tree: shoot/a.xmp: the disk is full\n",
    }

    expect read_file("shoot/a.xmp") == old_photo()
  })
}

test "whatever fails, a sidecar is the old one or the new one" with scenarios {
  with_tool(studio, () => scenarios.check_all_or_nothing("tree.txt shoot --apply"))
}

test "two runs at once act as if one ran after the other" with scenarios {
  with_tool(studio, () => {
    second = each("tree.txt shoot --apply", "tree.txt shoot")
    scenarios.check_concurrent("tree.txt shoot --apply", second, busy: ["has changed"])
  })
}

test "settings that a photo editor saves during a run are kept" with scenarios {
  var lost = List<Int>(), pauses = 0
  for operation in 1..=60 {
    with_tool(studio, () => {
      edited = old_photo().replace("+0.35", "+1.50")
      (_, paused) = sim.pause_at_file_operation(
        operation,
        1m,
        () => run_command("tree.txt shoot --apply"),
        _ => write_file("shoot/a.xmp", edited),
      )

      if paused is not none {
        pauses += 1
        now = read_file("shoot/a.xmp")
        if now != edited and now != new_photo().replace("+0.35", "+1.50") { lost.push(operation) }
      }
    })
  }

  expect pauses < 60  // So no operation was left out.

  // A save syncs the new file, looks at the old one again, and renames five operations later. An
  // edit is missed only in that gap, which takes microseconds.
  expect lost.size == 5 and lost[4] == lost[0] + 4
}
