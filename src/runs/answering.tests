// Runs with --answers.
import server/scenarios { CommandResult, read_file, run_command, write_file }
import ../main { old_photo, with_tool }
import ../samples { flat_photo, photo, studio }
import ../sidecar
import ../vocabulary
import ../words
import ./links { Folder, is_searched, make_link }

const shop = """
  Poses
    was: Newborn|Posing
    Froggy
    Swaddled
      was: Wrap
  Props
    \{extras}
    Wrap
    Baskets
  Products
    Print
    Extras
  [Permissions]
    Print allowed
      was: Release|Print|Yes
    No print
      was: Release|Print|No
  """

test "an answer holds in its place, for what's listed, and the nearest wins" with scenarios {
  with_tool(shop, () => {
    write_file("s/Smith/a.xmp", flat_photo(["Wrap"]))
    write_file("s/Smith/b.xmp", flat_photo(["Wrap"]))
    write_file("s/Smith/c.xmp", photo(["Newborn|Posing|Wrap"], ["Newborn", "Posing", "Wrap"]))
    write_file("s/Smithson/d.xmp", flat_photo(["Wrap"]))
    write_file(
      "answers.txt",
      """
        s/Smith/b.xmp
          Wrap -> Poses|Swaddled
        s/Smith
          Wrap -> Props|Wrap
        """,
    )
    expect run_command("tree.txt s --answers answers.txt") == CommandResult {
      exit_code: 1,
      stdout: """
        s/Smith/a.xmp
          = answer on line 4
          + path Props|Wrap
          + flat Props
        s/Smith/b.xmp
          = answer on line 2
          + path Poses|Swaddled
          - flat Wrap
          + flat Poses
          + flat Swaddled
        s/Smith/c.xmp
          - path Newborn|Posing|Wrap
          + path Poses|Swaddled
          - flat Newborn
          - flat Posing
          - flat Wrap
          + flat Poses
          + flat Swaddled
        To review, and left as it is:
          The bare keyword "Wrap" could be "Poses|Swaddled" or "Props|Wrap".
            s/Smithson/d.xmp
        4 sidecars: 3 would change, 1 to review, 0 failed.
        Nothing was saved. To save, add --apply.

        """,
    }
  })
}

test "answers drop leftovers, and the next run has nothing to do" with scenarios {
  with_tool(shop, () => {
    write_file("s/Lee/a.xmp", flat_photo(["Yes", "Release", "Print", "Baskets"]))
    write_file("s/Lee/b.xmp", photo(["Products|Print"], ["Products", "Print"]))
    write_file("s/Lee/c.xmp", photo(["Permissions|Print allowed"], ["Print allowed", "Yes"]))
    write_file(
      "answers.txt",
      """
        # Everywhere
        .
            Release -> (drop)
            Print -> (drop)

        s/Lee
            yes->permissions | PRINT ALLOWED
            Never used -> Poses
        """,
    )
    expect run_command("tree.txt s --answers answers.txt --apply") == CommandResult {
      stdout: """
        s/Lee/a.xmp
          = answer on line 3
          = answer on line 4
          = answer on line 7
          + path Props|Baskets
          + path Permissions|Print allowed
          - flat Yes
          - flat Release
          - flat Print
          + flat Props
          + flat Print allowed
        s/Lee/c.xmp
          = answer on line 7
          - flat Yes
        3 sidecars: 2 changed, 0 to review, 0 failed.

        """,
    }

    expect read_file("s/Lee/c.xmp") == photo(["Permissions|Print allowed"], ["Print allowed"])
    expect run_command("tree.txt s {each("", "--answers answers.txt ")}--apply")
      == CommandResult { stdout: "3 sidecars: 0 changed, 0 to review, 0 failed.\n" }
  })
}

test "paths are answered as they're listed, after the vocabulary has moved them" with scenarios {
  with_tool(shop, () => {
    write_file("s/a.xmp", photo(["Props|Froggy", "Props|Baskets"], ["Props", "Froggy", "Baskets"]))
    write_file("s/b.xmp", photo(["Newborn", "Newborn|Posing|Taco"], ["Newborn", "Posing", "Taco"]))
    write_file("s/c.xmp", flat_photo(["Newborn|Posing|Froggy", "sepia"]))
    write_file("s/d.xmp", photo(["Wrap"], ["Wrap"]))
    write_file(
      "answers.txt",
      """
        s
          Props|Froggy -> Poses|Froggy
          Newborn -> (drop)
          Newborn|Posing|Froggy -> Poses|Froggy
          Poses|Taco -> Poses|Swaddled
          Wrap -> Props|Wrap
        """,
    )
    expect run_command("tree.txt s --answers answers.txt") == CommandResult {
      stdout: """
        s/a.xmp
          = answer on line 2
          - path Props|Froggy
          + path Poses|Froggy
          + flat Poses
        s/b.xmp
          = answer on line 3
          = answer on line 5
          - path Newborn
          - path Newborn|Posing|Taco
          + path Poses|Swaddled
          - flat Newborn
          - flat Posing
          - flat Taco
          + flat Poses
          + flat Swaddled
        s/c.xmp
          = answer on line 4
          + path Poses|Froggy
          - flat Newborn|Posing|Froggy
          + flat Poses
          + flat Froggy
        s/d.xmp
          = answer on line 6
          - path Wrap
          + path Props|Wrap
          + flat Props
        Not in the vocabulary, and kept:
          "sepia" in 1 sidecar
        4 sidecars: 4 would change, 0 to review, 0 failed.
        Nothing was saved. To save, add --apply.

        """,
    }
  })
}

test "places are relative to the answers file, and what's kept isn't listed" with scenarios {
  with_tool(shop, () => {
    write_file("s/Kim/a.xmp", flat_photo(["Wrap", "sepia"]))
    write_file("s/Kim/b.xmp", flat_photo(["Wrap", "sepia"]))
    write_file("s/Lee/c.xmp", flat_photo(["sepia"]))
    write_file(
      "s/Kim/answers.txt",
      """
        ..
          Wrap -> (drop)
          sepia -> (drop)
        .
          sepia -> (keep)
        ./b.xmp
          Wrap -> (keep)
        """,
    )
    expect run_command("tree.txt s --answers s/Kim/answers.txt --apply") == CommandResult {
      stdout: """
        s/Kim/a.xmp
          = answer on line 2
          - flat Wrap
        s/Lee/c.xmp
          = answer on line 3
          - flat sepia
        3 sidecars: 2 changed, 0 to review, 0 failed.

        """,
    }

    expect read_file("s/Kim/a.xmp") == flat_photo(["sepia"])
    expect read_file("s/Kim/b.xmp") == flat_photo(["Wrap", "sepia"])
    expect read_file("s/Lee/c.xmp") == flat_photo([])
  })
}

test "answers apply together, and then to what they leave to list" with scenarios {
  with_tool(shop, () => {
    write_file("s/a.xmp", photo(["Props|Froggy"], ["Props", "extras", "Froggy"]))
    write_file("s/b.xmp", photo(["Props|Froggy"], ["Props", "extras", "Froggy"]))
    write_file("s/c.xmp", flat_photo(["Wrap", "cloth"]))
    write_file(
      "answers.txt",
      """
        s
          Props|Froggy -> Poses|Froggy
          Wrap -> (drop)
          cloth -> Props|Wrap
        s/a.xmp
          extras -> (drop)
        """,
    )
    expect run_command("tree.txt s --answers answers.txt --apply") == CommandResult {
      exit_code: 1,
      stdout: """
        s/a.xmp
          = answer on line 2
          = answer on line 6
          - path Props|Froggy
          + path Poses|Froggy
          - flat Props
          - flat extras
          + flat Poses
        s/b.xmp
          = answer on line 2
          - path Props|Froggy
          + path Poses|Froggy
          - flat Props
          + flat Poses
        s/c.xmp
          = answer on line 3
          = answer on line 4
          + path Props|Wrap
          - flat cloth
          + flat Props
        To review, and left as it is:
          The bare keyword "extras" could be "Props" or "Products|Extras".
            s/b.xmp
        3 sidecars: 3 changed, 1 to review, 0 failed.

        """,
    }

    expect read_file("s/a.xmp") == photo(["Poses|Froggy"], ["Froggy", "Poses"])
    expect read_file("s/b.xmp") == photo(["Poses|Froggy"], ["extras", "Froggy", "Poses"])
  })
}

// How a folder is named, by the answers or on the command line.
type Spelling = plain | absolute | roundabout | linked

fn spelled(folder: Folder, spelling: Spelling) -> Text {
  match spelling {
    :plain => copy folder.path
    :absolute => "/here/{folder.path}"
    :roundabout => "./lib/../{folder.path}/"
    :linked => "links/{folder.name}"
  }
}

type Spot { folder: Folder, spelling: Spelling, is_sidecar: Bool }
type Spots = List<Spot> where it.size <= 6

test "an answer reaches just the photos in its place, however that's spelled" (
  spots: Spots,
  named: Folder,
  spelling: Spelling,
) with scenarios {
  with_tool(studio, () => {
    write_file("links/.keep", "")
    for folder in Folder.all {
      write_file("{folder.path}/a.xmp", photo([], ["Wrap"]))
      make_link("links/{folder.name}", "../{folder.path}")
    }

    // Each place answers with a keyword of its own. They're kept by their plain paths.
    keywords = vocabulary.parse(studio).keywords.map(keyword => words.path_text(keyword.path))
    var text = "", chosen = Map<Text, Text>()
    for at, spot in spots {
      name = if spot.is_sidecar { "/a.xmp" } else { "/" }
      if chosen.has(spot.folder.path + name) { continue }
      chosen[spot.folder.path + name] = keywords[at]
      text.add("{spelled(spot.folder, spot.spelling)}{name}\n  Wrap -> {keywords[at]}\n")
    }

    write_file("answers.txt", text)
    result = run_command("tree.txt {spelled(named, spelling)} --answers answers.txt --apply")
    expect result.stderr == ""
    for folder in Folder.all {
      name = "{folder.path}/a.xmp"
      places =
        chosen.keys().filter(place => name.starts_with(place) and is_searched(folder, [named]))
      after = read_file(name) else panic("no sidecar is removed")
      if places.max_by(place => place.size) is some(nearest) {
        expect sidecar.parse(after).keywords()[:paths] == [chosen[nearest]]
      } else {
        expect after == photo([], ["Wrap"])
      }
    }
  })
}

test "a mistake in the answers stops the run before it changes anything" with scenarios {
  with_tool(shop, () => {
    before = flat_photo(["Yes", "Wrap", "Baskets"])
    write_file("s/IMG_0002.xmp", before)
    no_place = "this place isn't an existing folder or .xmp file"
    (text, message) = each(
      (
        "s\n\tYes -> Permissions|Print allowed\ns/IMG_002.xmp\n\tYes -> Permissions|No print\n",
        "3: {no_place}",
      ),
      (
        "s\n\tWrap -> Props|Wrap\n./s/\n\twrap -> (drop)\n\tYes -> Release|Print|Yes\n",
        "4: this is already answered for the same place",
      ),
      ("tree.txt\n", "1: {no_place}"),
      ("s\nWrap -> (drop)\n", "2: {no_place}"),
    )

    write_file("answers.txt", text)
    expect run_command("tree.txt s --answers answers.txt --apply")
      == CommandResult { exit_code: 2, stderr: "keyword-tree: answers.txt:{message}\n" }
    expect read_file("s/IMG_0002.xmp") == before
  })
}

test "an answers file that can't be read stops the run, and an empty one is fine" with scenarios {
  with_tool(studio, () => {
    write_file("latin.txt", [0xe9])
    (name, message) =
      each(("none.txt", "no such file or folder"), ("latin.txt", "it isn't UTF-8 text"))
    expect run_command("tree.txt shoot --answers {name} --apply")
      == CommandResult { exit_code: 2, stderr: "keyword-tree: {name}: {message}\n" }
    expect read_file("shoot/a.xmp") == old_photo()

    write_file("empty.txt", "")
    expect run_command("tree.txt shoot --answers empty.txt") == run_command("tree.txt shoot")
  })
}

test "a second --answers is refused, and nothing is saved" with scenarios {
  with_tool("Poses\n\twas: Posing\n", () => {
    write_file("shoot.txt", "s\n\tsepia -> (keep)\n")
    write_file("all.txt", ".\n\tsepia -> (drop)\n")
    write_file("s/a.xmp", photo(["Posing"], ["Posing", "sepia"]))
    command = each(
      "tree.txt s --answers shoot.txt --answers all.txt --apply",
      "tree.txt --answers=all.txt s --apply --answers all.txt",
    )

    result = run_command(command)
    expect result.exit_code == 2 and result.stdout == ""
    expect result.stderr.lines()[0].contains("--answers")
    expect run_command("tree.txt s") == CommandResult {
      stdout: """
        s/a.xmp
          - path Posing
          + path Poses
          - flat Posing
          + flat Poses
        Not in the vocabulary, and kept:
          "sepia" in 1 sidecar
        1 sidecar: 1 would change, 0 to review, 0 failed.
        Nothing was saved. To save, add --apply.

        """,
    }
  })
}
