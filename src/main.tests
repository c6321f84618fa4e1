// These tests run the real main on a simulated machine. Those of its larger topics are in runs/.
import sim
import system { FakeDisk }
import server/scenarios { CommandResult, read_file, run_command, write_file }
import ./samples { bag, flat_photo, gallery, photo, studio, weighted_photo, xmp }

pub fn old_photo() -> Text { photo(["Stuff|Wrap"], ["Stuff", "Wrap"]) }

pub fn new_photo() -> Text { photo(["Props|Wrap"], ["Wrap", "Props"]) }

// Runs the scene on a machine that has this vocabulary in tree.txt, and an old photo in shoot/.
pub fn with_tool(tree: Str, scene: fn()) {
  scenarios.run(
    main,
    autostart: false,
    files: [("tree.txt", tree), ("shoot/a.xmp", old_photo())],
    scene,
  )
}

pub const changes_to_a = """
  shoot/a.xmp
    - path Stuff|Wrap
    + path Props|Wrap
    - flat Stuff
    + flat Props

  """

test "a preview shows the changes and saves none" with scenarios {
  with_tool(studio, () => {
    summary = "1 sidecar: 1 would change, 0 to review, 0 failed.\nNothing was saved. To save, add --apply.\n"
    expect run_command("tree.txt shoot") == CommandResult { stdout: changes_to_a + summary }
    expect read_file("shoot/a.xmp") == old_photo()
  })
}

test "--apply saves them, and a second run has nothing to do" with scenarios {
  with_tool(studio, () => {
    paths = each("shoot", "shoot/", "shoot/a.xmp", "shoot shoot/a.xmp")
    expect run_command("tree.txt {paths} --apply")
      == CommandResult { stdout: changes_to_a + "1 sidecar: 1 changed, 0 to review, 0 failed.\n" }
    expect read_file("shoot/a.xmp") == new_photo()
    expect run_command("tree.txt {paths} --apply")
      == CommandResult { stdout: "1 sidecar: 0 changed, 0 to review, 0 failed.\n" }
  })
}

test "a sidecar is counted once, however its path is spelled" with scenarios {
  with_tool(studio, () => {
    again = each("./shoot", "shoot//a.xmp", "/here/shoot", "shoot/../shoot/a.xmp", ".")
    expect run_command("tree.txt shoot {again}") == run_command("tree.txt shoot")
  })
}

test "folders are searched for sidecars that aren't hidden" with scenarios {
  with_tool(studio, () => {
    others = ["shoot/._a.xmp", "shoot/.trash/c.xmp", "shoot/a.cr3"]
    for name in others[..] + ["shoot/day 2/b.CR3.XMP"] { write_file(name, old_photo()) }
    expect run_command("tree.txt shoot --apply").stdout
      .ends_with("2 sidecars: 2 changed, 0 to review, 0 failed.\n")
    expect read_file("shoot/day 2/b.CR3.XMP") == new_photo()
    for name in others { expect read_file(name) == old_photo() }
  })
}

test "a name that's gone for good just after it's listed is a failure"
    with Fs, Disk, FileInfo, FileControl = FakeDisk.new() {
  Fs.files["s/a.xmp"] = []
  name = each("153", "b.xmp")
  Fs.list.answer_next(:ok(["a.xmp", name]))
  var search = Search {}
  search.add(Operand("s"))
  expect search.sidecars.keys() == ["/here/s/a.xmp"]
  expect search.failures.map((_, error) => error.unquoted()) == ["s/{name}: no such file or folder"]
}

test "a named folder that goes before its turn is a failure, and no refusal"
    with Fs, Disk, FileInfo, FileControl = FakeDisk.new() {
  Fs.files["s/a.xmp"] = []
  named = Operand("s")
  io.rename("s", "done")
  var search = Search {}
  search.add(named)
  expect search.failures.map((_, error) => error.unquoted()) == ["s: no such file or folder"]
}

test "a damaged sidecar is reported and left, and the rest are done" with scenarios {
  with_tool(studio, () => {
    damaged = old_photo().replace("</rdf:RDF>", "")
    write_file("shoot/0.xmp", damaged)
    write_file("shoot/1.xmp", [0xff, 0xfe])
    expect run_command("tree.txt shoot --apply") == CommandResult {
      exit_code: 3,
      stdout: changes_to_a + "3 sidecars: 1 changed, 0 to review, 2 failed.\n",
      stderr: "keyword-tree: shoot/0.xmp:25: expected </rdf:RDF>\n"
        + "keyword-tree: shoot/1.xmp: it isn't UTF-8 text\n",
    }

    expect read_file("shoot/0.xmp") == damaged
  })
}

test "a failure outranks a question in the exit code, and both are reported" with scenarios {
  with_tool(studio, () => {
    write_file("more/b.xmp", photo([], ["Wrap"]))
    write_file("more/locked/c.xmp", old_photo())

    // A folder can't be listed if one of its entries can't be looked at.
    scenarios.main_host().edit_disk(disk => disk.denied = ["more/locked/c.xmp"])
    expect run_command("tree.txt more --apply") == CommandResult {
      exit_code: 3,
      stdout: """
        To review, and left as it is:
          The bare keyword "Wrap" could be "Poses|Swaddled" or "Props|Wrap".
            more/b.xmp
        2 sidecars: 0 changed, 1 to review, 1 failed.

        """,
      stderr: "keyword-tree: more/locked: access is denied\n",
    }
  })
}

test "a change that couldn't be saved isn't reported as made" with scenarios {
  with_tool(studio, () => {
    scenarios.main_host().edit_disk(disk => disk.free_bytes = 0)
    expect run_command("tree.txt shoot --apply") == CommandResult {
      exit_code: 3,
      stdout: "1 sidecar: 0 changed, 0 to review, 1 failed.\n",
      stderr: "keyword-tree: shoot/a.xmp: the disk is full\n",
    }

    expect read_file("shoot/a.xmp") == old_photo()
  })
}

test "dropping a repeat is shown as a change" with scenarios {
  with_tool(studio, () => {
    write_file("b.xmp", photo(["Props"], ["Props", "Props"]))
    expect run_command("tree.txt b.xmp --apply").stdout
      == "b.xmp\n  - repeats in dc:subject\n1 sidecar: 1 changed, 0 to review, 0 failed.\n"
    expect read_file("b.xmp") == photo(["Props"], ["Props"])
  })
}

test "a bad vocabulary or a missing path stops the run before it changes anything" with scenarios {
  with_tool(studio, () => {
    write_file("bad.txt", "Props\n  was:")
    write_file("empty.txt", "# Nothing yet")
    (arguments, message) = each(
      ("bad.txt shoot", "bad.txt:2: a name is empty"),
      ("empty.txt shoot", "empty.txt: it has no keywords"),
      ("none.txt shoot", "none.txt: no such file or folder"),
      ("tree.txt shoot tree.txt", "tree.txt: it isn't a folder or an .xmp file"),
      ("tree.txt shoot none", "none: no such file or folder"),
    )

    expect run_command("{arguments} --apply")
      == CommandResult { exit_code: 2, stderr: "keyword-tree: {message}\n" }
    expect read_file("shoot/a.xmp") == old_photo()
  })
}

test "doubts are grouped for review on every run, and the rest of a photo is updated"
    with scenarios {
  with_tool(studio, () => {
    write_file("more/b.xmp", photo(["Release|Print|No"], ["Wrap", "sepia"]))
    write_file("more/c.xmp", photo(["Wrap", "Places|Home"], ["sepia"]))
    write_file("more/d.xmp", photo([], ["Wrap", "Froggy"]))
    review = """
      Not in the vocabulary, and kept:
        "Places|Home" in 1 sidecar
        "sepia" in 2 sidecars
      To review, and left as it is:
        The path "Release|Print|No" resembles "Permissions|No sharing", but no `was:` line moves it.
          more/b.xmp
        The bare keyword "Wrap" could be "Poses|Swaddled" or "Props|Wrap".
          more/b.xmp
          more/d.xmp
        The path "Wrap" could be "Poses|Swaddled" or "Props|Wrap".
          more/c.xmp

      """
    changes = "more/d.xmp\n  + path Poses|Froggy\n  + flat Poses\n"
    expect run_command("tree.txt more --apply") == CommandResult {
      exit_code: 1,
      stdout: "{changes}{review}3 sidecars: 1 changed, 3 to review, 0 failed.\n",
    }

    expect run_command("tree.txt more --apply") == CommandResult {
      exit_code: 1,
      stdout: "{review}3 sidecars: 0 changed, 3 to review, 0 failed.\n",
    }
  })
}

test "a flag can be repeated" with scenarios {
  with_tool(studio, () => {
    expect run_command("tree.txt shoot --apply --no-synonyms --apply --no-synonyms")
      == CommandResult { stdout: changes_to_a + "1 sidecar: 1 changed, 0 to review, 0 failed.\n" }
  })
}

test "synonyms are cleared with --no-synonyms, and stay without it" with scenarios {
  with_tool(gallery, () => {
    flat = ["Newborn", "Posing", "Wrap", "Bundled", "cocoon", "sepia"]
    write_file("s/a.xmp", photo(["Newborn|Posing|Wrap"], flat))
    write_file("s/b.xmp", photo(["Poses|Froggy"], ["positions", "Poses", "FROG POSE", "Froggy"]))
    write_file("s/c.xmp", photo(["Props|Baskets"], ["Props", "Baskets"]))
    expect run_command("tree.txt s --no-synonyms") == CommandResult {
      stdout: """
        s/a.xmp
          - path Newborn|Posing|Wrap
          + path Poses|Swaddled
          - flat Newborn
          - flat Posing
          - flat Wrap
          - flat Bundled
          - flat cocoon
          + flat Poses
          + flat Swaddled
        s/b.xmp
          - flat positions
          - flat FROG POSE
        Not in the vocabulary, and kept:
          "sepia" in 1 sidecar
        3 sidecars: 2 would change, 0 to review, 0 failed.
        Nothing was saved. To save, add --apply.

        """,
    }

    expect run_command("tree.txt s") == CommandResult {
      stdout: """
        s/a.xmp
          - path Newborn|Posing|Wrap
          + path Poses|Swaddled
          - flat Newborn
          - flat Posing
          - flat Wrap
          + flat Poses
          + flat Swaddled
        Not in the vocabulary, and kept:
          "sepia" in 1 sidecar
        3 sidecars: 1 would change, 0 to review, 0 failed.
        Nothing was saved. To save, add --apply.

        """,
    }
  })
}

test "a bare synonym finds its keyword and goes, or else stays for review" with scenarios {
  with_tool(gallery, () => {
    write_file("s/a.xmp", flat_photo(["bundled"]))
    write_file("s/b.xmp", flat_photo(["cocoon"]))
    expect run_command("tree.txt s --no-synonyms") == CommandResult {
      exit_code: 1,
      stdout: """
        s/a.xmp
          + path Poses|Swaddled
          - flat bundled
          + flat Poses
          + flat Swaddled
        To review, and left as it is:
          The bare keyword "cocoon" could be "Poses|Swaddled" or "Props|Wrap".
            s/b.xmp
        2 sidecars: 1 would change, 1 to review, 0 failed.
        Nothing was saved. To save, add --apply.

        """,
    }
  })
}

test "a heading's synonyms are cleared, and those of a path that's left for review" with scenarios {
  with_tool(gallery, () => {
    flat = ["Permissions", "rights", "Print allowed"]
    write_file("s/a.xmp", photo(["Permissions|Print allowed"], flat))
    write_file("s/b.xmp", photo(["Props|Froggy"], ["Props", "accessories", "Froggy"]))
    expect run_command("tree.txt s --no-synonyms") == CommandResult {
      exit_code: 1,
      stdout: """
        s/a.xmp
          - flat rights
        s/b.xmp
          - flat accessories
        To review, and left as it is:
          The path "Props|Froggy" resembles "Poses|Froggy", but no `was:` line moves it.
            s/b.xmp
        2 sidecars: 2 would change, 1 to review, 0 failed.
        Nothing was saved. To save, add --apply.

        """,
    }
  })
}

test "an answered synonym is cleared, and (keep) holds only one that's listed" with scenarios {
  with_tool(gallery, () => {
    write_file("answers.txt", "s\n\tcocoon -> (keep)\ns/a.xmp\n\tcocoon -> Props|Wrap\n")
    write_file("s/a.xmp", flat_photo(["cocoon"]))
    write_file("s/b.xmp", flat_photo(["cocoon"]))
    write_file("s/c.xmp", photo(["Poses|Swaddled"], ["Poses", "Swaddled", "cocoon"]))
    expect run_command("tree.txt s --answers answers.txt --no-synonyms") == CommandResult {
      stdout: """
        s/a.xmp
          = answer on line 4
          + path Props|Wrap
          - flat cocoon
          + flat Props
          + flat Wrap
        s/c.xmp
          - flat cocoon
        3 sidecars: 2 would change, 0 to review, 0 failed.
        Nothing was saved. To save, add --apply.

        """,
    }
  })
}

test "a synonym that's another keyword's name or former name isn't cleared" with scenarios {
  tree = """
    Poses
      Swaddled
        \{wrap}
        \{sack}
        \{cocoon}
        \{bundled}
        was: Bundled
    Props
      Wrap
        \{cocoon}
      Pouch
        was: {each("Sack", "Old|Sack")}
    """
  with_tool(tree, () => {
    kept = ["Poses", "Swaddled", "wrap", "sack"]
    write_file("s/a.xmp", flat_photo(["Swaddled", "Props", "Wrap"]))
    write_file("s/b.xmp", photo(["Poses|Swaddled"], kept[..] + ["cocoon", "bundled"]))
    expect run_command("tree.txt s --no-synonyms --apply") == CommandResult {
      stdout: """
        s/a.xmp
          + path Poses|Swaddled
          + path Props
          + flat Poses
        s/b.xmp
          - flat cocoon
          - flat bundled
        2 sidecars: 2 changed, 0 to review, 0 failed.

        """,
    }

    expect read_file("s/a.xmp")
      == photo(["Poses|Swaddled", "Props"], ["Swaddled", "Props", "Wrap", "Poses"])
    expect read_file("s/b.xmp") == photo(["Poses|Swaddled"], kept)
  })
}

test "both flat lists are saved without synonyms, and a later run leaves them" with scenarios {
  with_tool(gallery, () => {
    paths = ["Poses|Swaddled", "Props|Baskets"]
    flat = ["Poses", "bundled", "Swaddled", "Props", "Baskets"]
    weighted = ["accessories", "Poses", "Swaddled", "bundled", "Props", "Baskets"]
    write_file("s/a.xmp", weighted_photo(paths, flat, weighted))
    expect run_command("tree.txt s --no-synonyms --apply") == CommandResult {
      stdout: """
        s/a.xmp
          - flat bundled
          - weighted accessories
          - weighted bundled
        1 sidecar: 1 changed, 0 to review, 0 failed.

        """,
    }

    names = ["Poses", "Swaddled", "Props", "Baskets"]
    expect read_file("s/a.xmp") == weighted_photo(paths, names, names)
    expect run_command("tree.txt s {each("", "--no-synonyms ")}--apply")
      == CommandResult { stdout: "1 sidecar: 0 changed, 0 to review, 0 failed.\n" }
  })
}

test "--help gives --no-synonyms" with scenarios {
  with_tool(gallery, () => {
    expect run_command("--help").stdout.contains("\n  --no-synonyms ")
  })
}

test "a keyword can't steer the terminal" with scenarios {
  with_tool(studio, () => {
    write_file("b.xmp", photo([], ["\u{1b}[2J"]))
    expect run_command("tree.txt b.xmp").stdout.contains("\"\u{fffd}[2J\" in 1 sidecar")
  })
}

test "Lightroom's second flat list is kept in step, and digiKam's list is pointed out"
    with scenarios {
  with_tool(studio, () => {
    tags = "<d:TagsList xmlns:d='http://www.digikam.org/ns/1.0/'/>"
    write_file("b.xmp", xmp(tags + bag("lr:weightedFlatSubject", ["Basket"])))
    expect run_command("tree.txt b.xmp --apply").stdout == """
      b.xmp
        + path Props|Baskets
        + flat Props
        + flat Baskets
        - weighted Basket
        + weighted Props
        + weighted Baskets
        ! d:TagsList isn't updated
      1 sidecar: 1 changed, 0 to review, 0 failed.

      """
    lists = [
      bag("lr:weightedFlatSubject", ["Props", "Baskets"]),
      bag("lr:hierarchicalSubject", ["Props|Baskets"]),
      bag("dc:subject", ["Props", "Baskets"]),
    ]

    expect read_file("b.xmp") == xmp(tags + lists.join(""))
  })
}

test "whatever fails, a sidecar is the old one or the new one" with scenarios {
  with_tool(studio, () => scenarios.check_all_or_nothing("tree.txt shoot --apply"))
}

test "two runs at once act as if one ran after the other" with scenarios {
  with_tool(studio, () => {
    second = each("tree.txt shoot --apply", "tree.txt shoot")
    scenarios.check_concurrent("tree.txt shoot --apply", second, busy: ["has changed"])
  })
}

test "settings that a photo editor saves during a run are kept" with scenarios {
  var lost = List<Int>(), pauses = 0
  for operation in 1..=60 {
    with_tool(studio, () => {
      edited = old_photo().replace("+0.35", "+1.50")
      (_, paused) = sim.pause_at_file_operation(
        operation,
        1m,
        () => run_command("tree.txt shoot --apply"),
        _ => write_file("shoot/a.xmp", edited),
      )

      if paused is not none {
        pauses += 1
        now = read_file("shoot/a.xmp")
        if now != edited and now != new_photo().replace("+0.35", "+1.50") { lost.push(operation) }
      }
    })
  }

  expect pauses < 60  // So no operation was left out.

  // A save syncs the new file, looks at the old one again, and renames five operations later. An
  // edit is missed only in that gap, which takes microseconds.
  expect lost.size == 5 and lost[4] == lost[0] + 4
}
