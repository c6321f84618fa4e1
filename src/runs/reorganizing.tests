// Whole runs of the main job, with parents that were renamed, moved or split.
import server/scenarios { CommandResult, read_file, run_command, write_file }
import ../main { new_photo, old_photo, with_tool }
import ../samples { bag, photo, xmp }

const poses_and_props = """
  Poses
    was: Newborn|Posing
    Froggy
    Swaddled
      was: Wrap
  Props
    was: Stuff
    Wrap
    Baskets
      was: Basket
  """

test "old words stay while a path needs them, and other spellings are merged" with scenarios {
  with_tool(poses_and_props, () => {
    write_file(
      "s/a.xmp",
      photo(["Newborn|Posing|Froggy", "Newborn|Age"], ["Newborn", "Posing", "Froggy", "Age"]),
    )
    write_file("s/b.xmp", photo(["Poses|Wrap", "Props|Wrap"], ["Poses", "Props", "Wrap"]))
    write_file("s/c.xmp", photo(["props | WRAP", "Props|Wrap"], ["wrap", "Props", "Props"]))
    expect run_command("tree.txt s") == CommandResult {
      stdout: """
        s/a.xmp
          - path Newborn|Posing|Froggy
          + path Poses|Froggy
          - flat Posing
          + flat Poses
        s/b.xmp
          - path Poses|Wrap
          + path Poses|Swaddled
          + flat Swaddled
        s/c.xmp
          - path props | WRAP
          - flat wrap
          + flat Wrap
          - repeats in dc:subject
        Not in the vocabulary, and kept:
          "Newborn|Age" in 1 sidecar
        3 sidecars: 3 would change, 0 to review, 0 failed.
        Nothing was saved. To save, add --apply.

        """,
    }
  })
}

test "a run leaves a damaged sidecar, and a hidden folder until that's named" with scenarios {
  with_tool(poses_and_props, () => {
    for name in ["s/a.xmp", "s/.trash/c.xmp", "s/day 2/d.CR3.XMP"] { write_file(name, old_photo()) }
    write_file("s/a.cr3", "raw")
    write_file("s/._a.xmp", "not XML")
    write_file("s/b.xmp", old_photo().replace("</rdf:RDF>", ""))
    changes = "  - path Stuff|Wrap\n  + path Props|Wrap\n  - flat Stuff\n  + flat Props\n"
    expect run_command("tree.txt s --apply") == CommandResult {
      exit_code: 3,
      stdout: "s/a.xmp\n{changes}s/day 2/d.CR3.XMP\n{changes}"
        + "3 sidecars: 2 changed, 0 to review, 1 failed.\n",
      stderr: "keyword-tree: s/b.xmp:25: expected </rdf:RDF>\n",
    }

    expect read_file(each("s/a.xmp", "s/day 2/d.CR3.XMP")) == new_photo()
    expect run_command("tree.txt s/a.xmp ./s/a.xmp 's/day 2' s/.trash s/.trash/c.xmp")
      == CommandResult {
        stdout: "s/.trash/c.xmp\n{changes}3 sidecars: 1 would change, 0 to review, 0 failed.\n"
          + "Nothing was saved. To save, add --apply.\n",
      }
  })
}

test "another program's list is pointed out only in a sidecar that changes" with scenarios {
  with_tool(poses_and_props, () => {
    tags = "<digiKam:TagsList xmlns:digiKam='http://www.digikam.org/ns/1.0/'>"
      + "<rdf:Seq><rdf:li>Stuff/Basket</rdf:li></rdf:Seq></digiKam:TagsList>"
    current = bag("dc:subject", ["Props"]) + bag("lr:hierarchicalSubject", ["Props"])
    write_file("s/a.xmp", xmp(bag("lr:weightedFlatSubject", ["Basket"]) + tags))
    write_file("s/b.xmp", xmp(current + tags))
    write_file("s/c.xmp", xmp(""))
    expect run_command("tree.txt s") == CommandResult {
      stdout: """
        s/a.xmp
          + path Props|Baskets
          + flat Props
          + flat Baskets
          - weighted Basket
          + weighted Props
          + weighted Baskets
          ! digiKam:TagsList isn't updated
        3 sidecars: 1 would change, 0 to review, 0 failed.
        Nothing was saved. To save, add --apply.

        """,
    }
  })
}

test "a parent that was split in two is asked about, unless a child settles it" with scenarios {
  with_tool("Hats\n\twas: Old|Knits\n\tBonnet\nWraps\n\twas: Old|Knits\n", () => {
    write_file("s/a.xmp", photo(["Old|Knits"], ["Old", "Knits"]))
    write_file("s/b.xmp", photo(["Old|Knits|Bonnet"], ["Old", "Knits", "Bonnet"]))
    write_file("s/c.xmp", photo(["Old|Knits"], ["Old", "Knits"]))
    expect run_command("tree.txt s") == CommandResult {
      exit_code: 1,
      stdout: """
        s/b.xmp
          - path Old|Knits|Bonnet
          + path Hats|Bonnet
          - flat Old
          - flat Knits
          + flat Hats
        To review, and left as it is:
          The path "Old|Knits" could be "Hats" or "Wraps".
            s/a.xmp
            s/c.xmp
        3 sidecars: 1 would change, 2 to review, 0 failed.
        Nothing was saved. To save, add --apply.

        """,
    }
  })
}

test "the last word of a former path neither moves another path nor holds it up" with scenarios {
  tree = """
    Poses
      was: Newborn|Posing
      Froggy
    Props
      was: Stuff
      Bowl
      Dish
        was: Old|Bowl
    """
  with_tool(tree, () => {
    write_file("s/a.xmp", photo(["Posing|Froggy"], ["Posing", "Froggy"]))
    write_file("s/b.xmp", photo(["Stuff|Bowl"], ["Stuff", "Bowl"]))
    expect run_command("tree.txt s") == CommandResult {
      exit_code: 1,
      stdout: """
        s/b.xmp
          - path Stuff|Bowl
          + path Props|Bowl
          - flat Stuff
          + flat Props
        To review, and left as it is:
          The path "Posing|Froggy" resembles "Poses|Froggy", but no `was:` line moves it.
            s/a.xmp
        2 sidecars: 1 would change, 1 to review, 0 failed.
        Nothing was saved. To save, add --apply.

        """,
    }
  })
}

test "a former name that's still in use stops the run" with scenarios {
  with_tool("# Print releases\nPrint\n\tPortfolio only\n\t\twas: Approved\n\tApproved\n", () => {
    before = photo(["Print|Approved"], ["Approved"])
    write_file("s/a.xmp", before)
    expect run_command("tree.txt s --apply") == CommandResult {
      exit_code: 2,
      stderr: "keyword-tree: tree.txt:4: "
        + "this former name is still a keyword, so old photos would look like new ones\n",
    }

    expect read_file("s/a.xmp") == before
  })
}

test "a raw file on the command line stops the run" with scenarios {
  with_tool(poses_and_props, () => {
    write_file("shoot/a.cr3", "raw")
    expect run_command("tree.txt shoot/a.xmp shoot/a.cr3 --apply") == CommandResult {
      exit_code: 2,
      stderr: "keyword-tree: shoot/a.cr3: it isn't a folder or an .xmp file\n",
    }

    expect read_file("shoot/a.xmp") == old_photo()
  })
}
