// Runs with --no-synonyms.
import server/scenarios { CommandResult, read_file, run_command, write_file }
import ../main { with_tool }
import ../samples { flat_photo, gallery, photo, weighted_photo }

test "synonyms are cleared with --no-synonyms, and stay without it" with scenarios {
  with_tool(gallery, () => {
    flat = ["Newborn", "Posing", "Wrap", "Bundled", "cocoon", "sepia"]
    write_file("s/a.xmp", photo(["Newborn|Posing|Wrap"], flat))
    write_file("s/b.xmp", photo(["Poses|Froggy"], ["positions", "Poses", "FROG POSE", "Froggy"]))
    write_file("s/c.xmp", photo(["Props|Baskets"], ["Props", "Baskets"]))
    expect run_command("tree.txt s --no-synonyms") == CommandResult {
      stdout: """
        s/a.xmp
          - path Newborn|Posing|Wrap
          + path Poses|Swaddled
          - flat Newborn
          - flat Posing
          - flat Wrap
          - flat Bundled
          - flat cocoon
          + flat Poses
          + flat Swaddled
        s/b.xmp
          - flat positions
          - flat FROG POSE
        Not in the vocabulary, and kept:
          "sepia" in 1 sidecar
        3 sidecars: 2 would change, 0 to review, 0 failed.
        Nothing was saved. To save, add --apply.

        """,
    }

    expect run_command("tree.txt s") == CommandResult {
      stdout: """
        s/a.xmp
          - path Newborn|Posing|Wrap
          + path Poses|Swaddled
          - flat Newborn
          - flat Posing
          - flat Wrap
          + flat Poses
          + flat Swaddled
        Not in the vocabulary, and kept:
          "sepia" in 1 sidecar
        3 sidecars: 1 would change, 0 to review, 0 failed.
        Nothing was saved. To save, add --apply.

        """,
    }
  })
}

test "a bare synonym finds its keyword and goes, or else stays for review" with scenarios {
  with_tool(gallery, () => {
    write_file("s/a.xmp", flat_photo(["bundled"]))
    write_file("s/b.xmp", flat_photo(["cocoon"]))
    expect run_command("tree.txt s --no-synonyms") == CommandResult {
      exit_code: 1,
      stdout: """
        s/a.xmp
          + path Poses|Swaddled
          - flat bundled
          + flat Poses
          + flat Swaddled
        To review, and left as it is:
          The bare keyword "cocoon" could be "Poses|Swaddled" or "Props|Wrap".
            s/b.xmp
        2 sidecars: 1 would change, 1 to review, 0 failed.
        Nothing was saved. To save, add --apply.

        """,
    }
  })
}

test "a heading's synonyms are cleared, and those of a path that's left for review" with scenarios {
  with_tool(gallery, () => {
    flat = ["Permissions", "rights", "Print allowed"]
    write_file("s/a.xmp", photo(["Permissions|Print allowed"], flat))
    write_file("s/b.xmp", photo(["Props|Froggy"], ["Props", "accessories", "Froggy"]))
    expect run_command("tree.txt s --no-synonyms") == CommandResult {
      exit_code: 1,
      stdout: """
        s/a.xmp
          - flat rights
        s/b.xmp
          - flat accessories
        To review, and left as it is:
          The path "Props|Froggy" resembles "Poses|Froggy", but no `was:` line moves it.
            s/b.xmp
        2 sidecars: 2 would change, 1 to review, 0 failed.
        Nothing was saved. To save, add --apply.

        """,
    }
  })
}

test "an answered synonym is cleared, and (keep) holds only one that's listed" with scenarios {
  with_tool(gallery, () => {
    write_file("answers.txt", "s\n\tcocoon -> (keep)\ns/a.xmp\n\tcocoon -> Props|Wrap\n")
    write_file("s/a.xmp", flat_photo(["cocoon"]))
    write_file("s/b.xmp", flat_photo(["cocoon"]))
    write_file("s/c.xmp", photo(["Poses|Swaddled"], ["Poses", "Swaddled", "cocoon"]))
    expect run_command("tree.txt s --answers answers.txt --no-synonyms") == CommandResult {
      stdout: """
        s/a.xmp
          = answer on line 4
          + path Props|Wrap
          - flat cocoon
          + flat Props
          + flat Wrap
        s/c.xmp
          - flat cocoon
        3 sidecars: 2 would change, 0 to review, 0 failed.
        Nothing was saved. To save, add --apply.

        """,
    }
  })
}

test "a synonym that's another keyword's name or former name isn't cleared" with scenarios {
  tree = """
    Poses
      Swaddled
        \{wrap}
        \{sack}
        \{cocoon}
        \{bundled}
        was: Bundled
    Props
      Wrap
        \{cocoon}
      Pouch
        was: {each("Sack", "Old|Sack")}
    """
  with_tool(tree, () => {
    kept = ["Poses", "Swaddled", "wrap", "sack"]
    write_file("s/a.xmp", flat_photo(["Swaddled", "Props", "Wrap"]))
    write_file("s/b.xmp", photo(["Poses|Swaddled"], kept[..] + ["cocoon", "bundled"]))
    expect run_command("tree.txt s --no-synonyms --apply") == CommandResult {
      stdout: """
        s/a.xmp
          + path Poses|Swaddled
          + path Props
          + flat Poses
        s/b.xmp
          - flat cocoon
          - flat bundled
        2 sidecars: 2 changed, 0 to review, 0 failed.

        """,
    }

    expect read_file("s/a.xmp")
      == photo(["Poses|Swaddled", "Props"], ["Swaddled", "Props", "Wrap", "Poses"])
    expect read_file("s/b.xmp") == photo(["Poses|Swaddled"], kept)
  })
}

test "both flat lists are saved without synonyms, and a later run leaves them" with scenarios {
  with_tool(gallery, () => {
    paths = ["Poses|Swaddled", "Props|Baskets"]
    flat = ["Poses", "bundled", "Swaddled", "Props", "Baskets"]
    weighted = ["accessories", "Poses", "Swaddled", "bundled", "Props", "Baskets"]
    write_file("s/a.xmp", weighted_photo(paths, flat, weighted))
    expect run_command("tree.txt s --no-synonyms --apply") == CommandResult {
      stdout: """
        s/a.xmp
          - flat bundled
          - weighted accessories
          - weighted bundled
        1 sidecar: 1 changed, 0 to review, 0 failed.

        """,
    }

    names = ["Poses", "Swaddled", "Props", "Baskets"]
    expect read_file("s/a.xmp") == weighted_photo(paths, names, names)
    expect run_command("tree.txt s {each("", "--no-synonyms ")}--apply")
      == CommandResult { stdout: "1 sidecar: 0 changed, 0 to review, 0 failed.\n" }
  })
}

test "--help gives --no-synonyms" with scenarios {
  with_tool(gallery, () => {
    expect run_command("--help").stdout.contains("\n  --no-synonyms ")
  })
}
