// Words and paths that only resemble a keyword. A guess could grant a permission that a client
// never gave, so they're asked about.
import server/scenarios { CommandResult, read_file, run_command, write_file }
import ../main { with_tool }
import ../samples { flat_photo, photo }

const releases = "Products\n\tPrint\n[Permissions]\n\tPrint allowed\n\t\twas: Release|Print|Yes\n"

test "a bare word that only ends a former path is asked about" with scenarios {
  with_tool(releases, () => {
    write_file("s/a.xmp", flat_photo(["Release", "Web", "Yes"]))
    expect run_command("tree.txt s") == CommandResult {
      exit_code: 1,
      stdout: """
        Not in the vocabulary, and kept:
          "Release" in 1 sidecar
          "Web" in 1 sidecar
        To review, and left as it is:
          The bare keyword "Yes" could be "Permissions|Print allowed" or a leftover from another path.
            s/a.xmp
        1 sidecar: 0 would change, 1 to review, 0 failed.

        """,
    }
  })
}

test "a bare word that was a parent somewhere else is asked about on every run" with scenarios {
  with_tool(releases, () => {
    flat = ["Release", "Print", "Yes"]
    write_file("s/a.xmp", flat_photo(flat))
    write_file("s/b.xmp", photo(["Release|Print|Yes"], flat))
    changes = """
      s/b.xmp
        - path Release|Print|Yes
        + path Permissions|Print allowed
        - flat Release
        - flat Print
        - flat Yes
        + flat Print allowed

      """
    review = """
      Not in the vocabulary, and kept:
        "Release" in 1 sidecar
      To review, and left as it is:
        The bare keyword "Print" could be "Products|Print" or a leftover from another path.
          s/a.xmp
        The bare keyword "Yes" could be "Permissions|Print allowed" or a leftover from another path.
          s/a.xmp

      """
    expect run_command("tree.txt s --apply") == CommandResult {
      exit_code: 1,
      stdout: "{changes}{review}2 sidecars: 1 changed, 1 to review, 0 failed.\n",
    }

    expect run_command("tree.txt s --apply") == CommandResult {
      exit_code: 1,
      stdout: "{review}2 sidecars: 0 changed, 1 to review, 0 failed.\n",
    }

    expect read_file("s/a.xmp") == flat_photo(flat)
  })
}

test "a path of one word may be a leftover too, and a parent doesn't settle it" with scenarios {
  with_tool(releases, () => {
    write_file("s/a.xmp", photo(["Yes"], ["Yes"]))
    write_file("s/b.xmp", photo(["print"], ["print"]))
    write_file("s/c.xmp", photo(["Permissions|Yes"], ["Yes"]))
    expect run_command("tree.txt s") == CommandResult {
      exit_code: 1,
      stdout: """
        To review, and left as it is:
          The path "Yes" could be "Permissions|Print allowed" or a leftover from another path.
            s/a.xmp
          The path "print" could be "Products|Print" or a leftover from another path.
            s/b.xmp
          The path "Permissions|Yes" resembles "Permissions|Print allowed", but no `was:` line moves it.
            s/c.xmp
        3 sidecars: 0 would change, 3 to review, 0 failed.

        """,
    }
  })
}

test "a web release doesn't become a print release" with scenarios {
  tree = """
    [Permissions]
      was: Release|Web
      Print allowed
        was: Release|Print|Yes
    """
  with_tool(tree, () => {
    web = photo(["Release|Web|Yes"], ["Release", "Web", "Yes"])
    write_file("s/a.xmp", web)
    write_file("s/b.xmp", photo(["Release|Print|Yes"], ["Release", "Print", "Yes"]))
    write_file("s/c.xmp", photo(["Release|Web|Yes|2026"], ["Release", "Web", "Yes", "2026"]))
    expect run_command("tree.txt s --apply") == CommandResult {
      exit_code: 1,
      stdout: """
        s/b.xmp
          - path Release|Print|Yes
          + path Permissions|Print allowed
          - flat Release
          - flat Print
          - flat Yes
          + flat Print allowed
        To review, and left as it is:
          The path "Release|Web|Yes" resembles "Permissions|Print allowed", but no `was:` line moves it.
            s/a.xmp
          The path "Release|Web|Yes|2026" resembles "Permissions|Print allowed", but no `was:` line moves it.
            s/c.xmp
        3 sidecars: 1 changed, 2 to review, 0 failed.

        """,
    }

    expect read_file("s/a.xmp") == web
    expect read_file("s/b.xmp") == photo(["Permissions|Print allowed"], ["Print allowed"])
  })
}

test "a whole former path moves what's below it, and its last word needs a line of its own"
    with scenarios {
  tree = """
    Props
      was: Gear
      Baskets
        was: Containers|Basket
        was: Basket
      Bowls
        was: Containers|Bowl
        Oak
    """
  with_tool(tree, () => {
    write_file("s/a.xmp", photo(["Gear|Basket"], ["Gear", "Basket"]))
    write_file("s/b.xmp", photo(["Gear|Bowl"], ["Gear", "Bowl"]))
    write_file("s/c.xmp", photo(["Props|Bowl"], ["Bowl"]))
    write_file("s/d.xmp", photo(["Containers|Bowl|Oak"], ["Containers", "Bowl", "Oak"]))
    expect run_command("tree.txt s") == CommandResult {
      exit_code: 1,
      stdout: """
        s/a.xmp
          - path Gear|Basket
          + path Props|Baskets
          - flat Gear
          - flat Basket
          + flat Props
          + flat Baskets
        s/c.xmp
          + flat Props
        s/d.xmp
          - path Containers|Bowl|Oak
          + path Props|Bowls|Oak
          - flat Containers
          - flat Bowl
          + flat Props
          + flat Bowls
        To review, and left as it is:
          The path "Gear|Bowl" resembles "Props|Bowls", but no `was:` line moves it.
            s/b.xmp
          The path "Props|Bowl" resembles "Props|Bowls", but no `was:` line moves it.
            s/c.xmp
        4 sidecars: 3 would change, 2 to review, 0 failed.
        Nothing was saved. To save, add --apply.

        """,
    }
  })
}

test "an old parent is assigned if its old path leads to the same keyword" with scenarios {
  tree = """
    Props
      Baskets
    Wardrobe
      Hats
        was: Props|Hats
        Bonnet
          was: Props|Hats|Cap
    """
  with_tool(tree, () => {
    write_file("s/a.xmp", flat_photo(["Props"]))
    write_file("s/b.xmp", flat_photo(["Hats"]))
    write_file("s/c.xmp", flat_photo(["Hats", "Cap"]))
    expect run_command("tree.txt s") == CommandResult {
      exit_code: 1,
      stdout: """
        s/a.xmp
          + path Props
        s/b.xmp
          + path Wardrobe|Hats
          + flat Wardrobe
        s/c.xmp
          + path Wardrobe|Hats
          + flat Wardrobe
        To review, and left as it is:
          The bare keyword "Cap" could be "Wardrobe|Hats|Bonnet" or a leftover from another path.
            s/c.xmp
        3 sidecars: 3 would change, 1 to review, 0 failed.
        Nothing was saved. To save, add --apply.

        """,
    }
  })
}

test "a former path's first word doesn't lead below the top level" with scenarios {
  with_tool("Sessions\n\tNewborn\nPoses\n\twas: Newborn|Posing\n\tFroggy\n", () => {
    write_file("s/a.xmp", flat_photo(["Newborn", "Posing", "Froggy"]))
    write_file("s/b.xmp", photo(["Sessions|Newborn"], ["Sessions", "Newborn"]))
    expect run_command("tree.txt s") == CommandResult {
      exit_code: 1,
      stdout: """
        s/a.xmp
          + path Poses|Froggy
          + flat Poses
        To review, and left as it is:
          The bare keyword "Newborn" could be "Sessions|Newborn" or a leftover from another path.
            s/a.xmp
          The bare keyword "Posing" could be "Poses" or a leftover from another path.
            s/a.xmp
        2 sidecars: 1 would change, 1 to review, 0 failed.
        Nothing was saved. To save, add --apply.

        """,
    }
  })
}

test "a leftover that a new path needs isn't asked about, and a word that fits two keywords is"
    with scenarios {
  tree = """
    Products
      Print
        Canvas
    [Permissions]
      Print allowed
        was: Release|Print|Yes
      Web allowed
        was: Release|Web|Yes
    """
  with_tool(tree, () => {
    write_file("s/a.xmp", flat_photo(["Print", "Canvas", "Yes"]))
    expect run_command("tree.txt s") == CommandResult {
      exit_code: 1,
      stdout: """
        s/a.xmp
          + path Products|Print|Canvas
          + flat Products
        To review, and left as it is:
          The bare keyword "Yes" could be "Permissions|Print allowed" or "Permissions|Web allowed".
            s/a.xmp
        1 sidecar: 1 would change, 1 to review, 0 failed.
        Nothing was saved. To save, add --apply.

        """,
    }
  })
}

test "a `was:` line with the word alone claims it" with scenarios {
  tree = """
    Products
      Print
        was: Print
    [Permissions]
      Print allowed
        was: Release|Print|Yes
        was: Yes
    """
  with_tool(tree, () => {
    write_file("s/a.xmp", flat_photo(["Print", "Yes"]))
    expect run_command("tree.txt s") == CommandResult {
      stdout: """
        s/a.xmp
          + path Products|Print
          + path Permissions|Print allowed
          - flat Yes
          + flat Products
          + flat Print allowed
        1 sidecar: 1 would change, 0 to review, 0 failed.
        Nothing was saved. To save, add --apply.

        """,
    }
  })
}

const consents = """
  Poses
    \{positions}
    Swaddled
      \{bundled}
  [Permissions]
    was: Release
    Print allowed
      \{print}
      was: Release|Print|Yes
    No print
  """

test "a synonym doesn't bring unknown words along, and a name or a `was:` line does"
    with scenarios {
  with_tool(consents, () => {
    write_file("s/a.xmp", photo(["Release|Print|No"], ["Release", "Print", "No"]))
    write_file("s/b.xmp", photo(["positions|Tucked"], ["positions", "Tucked"]))
    write_file("s/c.xmp", photo(["positions|Swaddled|Knit"], ["positions", "Swaddled", "Knit"]))
    write_file("s/d.xmp", photo(["Poses|bundled"], ["Poses", "bundled"]))
    write_file(
      "s/e.xmp",
      photo(["Release|Print|Yes|Revoked"], ["Release", "Print", "Yes", "Revoked"]),
    )
    expect run_command("tree.txt s") == CommandResult {
      exit_code: 1,
      stdout: """
        s/c.xmp
          - path positions|Swaddled|Knit
          + path Poses|Swaddled|Knit
          + flat Poses
        s/d.xmp
          - path Poses|bundled
          + path Poses|Swaddled
          + flat Swaddled
        s/e.xmp
          - path Release|Print|Yes|Revoked
          + path Permissions|Print allowed|Revoked
          - flat Release
          - flat Yes
          + flat Print allowed
        Not in the vocabulary, and kept:
          "Permissions|Print allowed|Revoked" in 1 sidecar
          "Poses|Swaddled|Knit" in 1 sidecar
        To review, and left as it is:
          The path "Release|Print|No" resembles "Permissions|Print allowed", but no `was:` line moves it.
            s/a.xmp
          The path "positions|Tucked" resembles "Poses", but no `was:` line moves it.
            s/b.xmp
        5 sidecars: 3 would change, 2 to review, 0 failed.
        Nothing was saved. To save, add --apply.

        """,
    }
  })
}

test "a path that only resembles a permission can be answered" with scenarios {
  with_tool(consents, () => {
    names = each("Release|Print|No", "Release|Yes|Expired").split('|').list()
    path = names.join("|")
    write_file("answers.txt", "s\n\t{path} -> Permissions|No print\n")
    write_file("s/a.xmp", photo([path], names))
    expect run_command("tree.txt s --answers answers.txt --apply") == CommandResult {
      stdout: """
        s/a.xmp
          = answer on line 2
          - path {path}
          + path Permissions|No print
          - flat Release
          - flat {names[1]}
          - flat {names[2]}
          + flat No print
        1 sidecar: 1 changed, 0 to review, 0 failed.

        """,
    }

    expect read_file("s/a.xmp") == photo(["Permissions|No print"], ["No print"])
  })
}
