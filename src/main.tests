// These tests run the real main on a simulated machine. Those of its larger topics are in runs/.
import server/scenarios { CommandResult, read_file, run_command, write_file }
import ./samples { bag, photo, studio, xmp }

pub fn old_photo() -> Text { photo(["Stuff|Wrap"], ["Stuff", "Wrap"]) }

pub fn new_photo() -> Text { photo(["Props|Wrap"], ["Wrap", "Props"]) }

// Runs the scene on a machine that has this vocabulary in tree.txt, and an old photo in shoot/.
pub fn with_tool(tree: Str, scene: fn()) {
  scenarios.run(
    main,
    autostart: false,
    files: [("tree.txt", tree), ("shoot/a.xmp", old_photo())],
    scene,
  )
}

pub const changes_to_a = """
  shoot/a.xmp
    - path Stuff|Wrap
    + path Props|Wrap
    - flat Stuff
    + flat Props

  """

test "a preview shows the changes and saves none" with scenarios {
  with_tool(studio, () => {
    summary = "1 sidecar: 1 would change, 0 to review, 0 failed.\nNothing was saved. To save, add --apply.\n"
    expect run_command("tree.txt shoot") == CommandResult { stdout: changes_to_a + summary }
    expect read_file("shoot/a.xmp") == old_photo()
  })
}

test "--apply saves them, and a second run has nothing to do" with scenarios {
  with_tool(studio, () => {
    paths = each("shoot", "shoot/", "shoot/a.xmp", "shoot shoot/a.xmp")
    expect run_command("tree.txt {paths} --apply")
      == CommandResult { stdout: changes_to_a + "1 sidecar: 1 changed, 0 to review, 0 failed.\n" }
    expect read_file("shoot/a.xmp") == new_photo()
    expect run_command("tree.txt {paths} --apply")
      == CommandResult { stdout: "1 sidecar: 0 changed, 0 to review, 0 failed.\n" }
  })
}

test "a sidecar is counted once, however its path is spelled" with scenarios {
  with_tool(studio, () => {
    again = each("./shoot", "shoot//a.xmp", "/here/shoot", "shoot/../shoot/a.xmp", ".")
    expect run_command("tree.txt shoot {again}") == run_command("tree.txt shoot")
  })
}

test "folders are searched for sidecars that aren't hidden" with scenarios {
  with_tool(studio, () => {
    others = ["shoot/._a.xmp", "shoot/.trash/c.xmp", "shoot/a.cr3"]
    for name in others[..] + ["shoot/day 2/b.CR3.XMP"] { write_file(name, old_photo()) }
    expect run_command("tree.txt shoot --apply").stdout
      .ends_with("2 sidecars: 2 changed, 0 to review, 0 failed.\n")
    expect read_file("shoot/day 2/b.CR3.XMP") == new_photo()
    for name in others { expect read_file(name) == old_photo() }
  })
}

test "dropping a repeat is shown as a change" with scenarios {
  with_tool(studio, () => {
    write_file("b.xmp", photo(["Props"], ["Props", "Props"]))
    expect run_command("tree.txt b.xmp --apply").stdout
      == "b.xmp\n  - repeats in dc:subject\n1 sidecar: 1 changed, 0 to review, 0 failed.\n"
    expect read_file("b.xmp") == photo(["Props"], ["Props"])
  })
}

test "a bad vocabulary or a missing path stops the run before it changes anything" with scenarios {
  with_tool(studio, () => {
    write_file("bad.txt", "Props\n  was:")
    write_file("empty.txt", "# Nothing yet")
    (arguments, message) = each(
      ("bad.txt shoot", "bad.txt:2: a name is empty"),
      ("empty.txt shoot", "empty.txt: it has no keywords"),
      ("none.txt shoot", "none.txt: no such file or folder"),
      ("tree.txt shoot tree.txt", "tree.txt: it isn't a folder or an .xmp file"),
      ("tree.txt shoot none", "none: no such file or folder"),
    )

    expect run_command("{arguments} --apply")
      == CommandResult { exit_code: 2, stderr: "keyword-tree: {message}\n" }
    expect read_file("shoot/a.xmp") == old_photo()
  })
}

test "doubts are grouped for review on every run, and the rest of a photo is updated"
    with scenarios {
  with_tool(studio, () => {
    write_file("more/b.xmp", photo(["Release|Print|No"], ["Wrap", "sepia"]))
    write_file("more/c.xmp", photo(["Wrap", "Places|Home"], ["sepia"]))
    write_file("more/d.xmp", photo([], ["Wrap", "Froggy"]))
    review = """
      Not in the vocabulary, and kept:
        "Places|Home" in 1 sidecar
        "sepia" in 2 sidecars
      To review, and left as it is:
        The path "Release|Print|No" resembles "Permissions|No sharing", but no `was:` line moves it.
          more/b.xmp
        The bare keyword "Wrap" could be "Poses|Swaddled" or "Props|Wrap".
          more/b.xmp
          more/d.xmp
        The path "Wrap" could be "Poses|Swaddled" or "Props|Wrap".
          more/c.xmp

      """
    changes = "more/d.xmp\n  + path Poses|Froggy\n  + flat Poses\n"
    expect run_command("tree.txt more --apply") == CommandResult {
      exit_code: 1,
      stdout: "{changes}{review}3 sidecars: 1 changed, 3 to review, 0 failed.\n",
    }

    expect run_command("tree.txt more --apply") == CommandResult {
      exit_code: 1,
      stdout: "{review}3 sidecars: 0 changed, 3 to review, 0 failed.\n",
    }
  })
}

test "a flag can be repeated" with scenarios {
  with_tool(studio, () => {
    expect run_command("tree.txt shoot --apply --no-synonyms --apply --no-synonyms")
      == CommandResult { stdout: changes_to_a + "1 sidecar: 1 changed, 0 to review, 0 failed.\n" }
  })
}

test "a keyword can't steer the terminal" with scenarios {
  with_tool(studio, () => {
    write_file("b.xmp", photo([], ["\u{1b}[2J"]))
    expect run_command("tree.txt b.xmp").stdout.contains("\"\u{fffd}[2J\" in 1 sidecar")
  })
}

test "Lightroom's second flat list is kept in step, and digiKam's list is pointed out"
    with scenarios {
  with_tool(studio, () => {
    tags = "<d:TagsList xmlns:d='http://www.digikam.org/ns/1.0/'/>"
    write_file("b.xmp", xmp(tags + bag("lr:weightedFlatSubject", ["Basket"])))
    expect run_command("tree.txt b.xmp --apply").stdout == """
      b.xmp
        + path Props|Baskets
        + flat Props
        + flat Baskets
        - weighted Basket
        + weighted Props
        + weighted Baskets
        ! d:TagsList isn't updated
      1 sidecar: 1 changed, 0 to review, 0 failed.

      """
    lists = [
      bag("lr:weightedFlatSubject", ["Props", "Baskets"]),
      bag("lr:hierarchicalSubject", ["Props|Baskets"]),
      bag("dc:subject", ["Props", "Baskets"]),
    ]

    expect read_file("b.xmp") == xmp(tags + lists.join(""))
  })
}
