# keyword-tree

When you reorganize your photo keywords, thousands of photos still have the old ones. This command
brings them up to date. You describe the new keyword tree in a text file, called the vocabulary, and it
rewrites the keywords in each photo's XMP sidecar. It asks about whatever is unclear, and leaves your
editing settings byte for byte as they were.

A sidecar holds its keywords twice: as paths, such as `Poses|Swaddled`, and as a flat list of words, such
as `Poses` and `Swaddled`. The command keeps the two in step.

## Running it

Build it, and give it a vocabulary and a folder of photos:

    stet build
    tmp/main example/keywords.txt example/shoot

That's a preview. It shows what would change, and saves nothing:

    example/shoot/IMG_0001.xmp
      - path Newborn|Posing|Wrap
      + path Poses|Swaddled
      - flat Newborn
      - flat Posing
      - flat Wrap
      + flat Poses
      + flat Swaddled
    example/shoot/IMG_0002.xmp
      + path Props|Baskets
      - flat Basket
      + flat Props
      + flat Baskets
    Not in the vocabulary, and kept:
      "sepia" in 1 sidecar
    To review, and left as it is:
      The bare keyword "Wrap" could be "Poses|Swaddled" or "Props|Wrap".
        example/shoot/IMG_0002.xmp
    2 sidecars: 2 would change, 1 to review, 0 failed.
    Nothing was saved. To save, add --apply.

To save the changes, close your photo editor, and run the same command with `--apply`. It keeps no
backups, so read [the limits](#limits) first. Afterwards, have your editor read the metadata from the
files.

You can name any number of folders or .xmp files. Folders are searched to any depth, but hidden names in
them are passed over, and links in them aren't followed. A sidecar that can't be read or saved is
reported, and the rest are done. Previewing 30,000 small sidecars took about a second. Saving them took 9
to 18 seconds, mostly spent waiting for the disk.

| Exit code | Meaning |
|-|-|
| 0 | There's nothing to review. |
| 1 | Some keywords need review. |
| 2 | It didn't start, because of the arguments, the vocabulary or the answers. |
| 3 | Some sidecars or folders vanished or couldn't be read or saved, or a link wasn't followed. |

## The vocabulary

The vocabulary is your new tree, indented with tabs or spaces. You can start from Lightroom's exported
keyword list, and add what each keyword used to be. This is example/keywords.txt:

    # The new keyword tree.
    Poses
        was: Newborn|Posing
        Froggy
        Swaddled
            {bundled}
            was: Wrap
    Props
        Wrap
        Baskets
            was: Containers|Basket
            was: Basket
    [Permissions]
        Print allowed
            was: Release|Print|Yes

- `was: Wrap` gives a former name, under the same parent or at the top level.
- `was: Newborn|Posing` gives a whole former path. It moves only that path and what's below it, and
  doesn't make `Posing` a former name.
- `{bundled}` is a synonym. It finds its keyword, and stays in a flat list that has it.
- `[Permissions]` is a heading. It's part of paths, but isn't added to flat lists.
- A comment begins with `#` and a space.

A keyword can have several `was:` lines and synonyms. When it moves by its name or a `was:` line, its
children come along, even those that you don't list. Capitals don't matter for matching, and photos get
the vocabulary's spelling.

A *bare keyword* is a flat word that none of the photo's paths accounts for, or a path of one word that
isn't a top-level keyword. It gets the path of the one keyword that it fits, as `Basket` did above.

These are left as they are, and listed for review:

- A bare keyword that fits two keywords, as `Wrap` does.
- A bare keyword that may be a *leftover* from another path. A bare `Yes` may come from
  `Release|Print|Yes`, or from some other release. Adding `was: Yes` would claim it.
- A path that has some of the vocabulary's words but doesn't lead to one keyword, such as `Props|Froggy`.

To settle one, add a `was:` line, correct the photo in your editor, or write an answer. Then run it
again. [NOTES.md](NOTES.md) has the finer rules.

## Answering the report

A `was:` line speaks for every photo. An answer speaks for one folder or one photo. Write your answers in
one file, as in example/answers.txt:

    # What each shoot meant. Places are relative to this file's folder.
    .
        sepia -> (keep)
    shoot
        Wrap -> Props|Wrap

An unindented line is a place: a folder with everything below it, or one sidecar. Each indented line
answers a whole word or path that the report lists, under "To review" or "Not in the vocabulary". The
nearest place that has an answer wins.

| After the `->` | What it does |
|-|-|
| A keyword's whole current path | It replaces the word or path with that keyword. |
| `(drop)` | It removes the word or path, unless a remaining path needs that word. |
| `(keep)` | It leaves the word or path, and stops listing it. |

Preview with the answers:

    tmp/main example/keywords.txt example/shoot --answers example/answers.txt

The report now ends like this, with nothing left to review:

    example/shoot/IMG_0002.xmp
      = answer on line 5
      + path Props|Baskets
      + path Props|Wrap
      - flat Basket
      + flat Props
      + flat Baskets
    2 sidecars: 2 would change, 0 to review, 0 failed.
    Nothing was saved. To save, add --apply.

Add `--apply` to save. Keep the file, since a run without it lists what you kept again. A mistake in the
answers or the vocabulary stops the run before anything is saved, and the message names its line.

## Clearing synonyms

A gallery that shows flat words as tags shows their synonyms too. To clear those out, add `--no-synonyms`
to any run. The flat lists then lose the synonyms of each keyword on the photo's paths, parents and
headings included. So a bare `bundled` brings `Poses|Swaddled`, and then goes. A later run without the
option doesn't put it back.

A synonym stays if the photo's paths need it as a parent or a name, or if it fits some keyword that
doesn't have it as a synonym. So if Swaddled had `{wrap}`, that word would stay, because of `Props|Wrap`.

## Limits

**Keywords**
- Unlisted children come along, whatever they say. `Release|Print|Yes|Revoked` becomes
  `Permissions|Print allowed|Revoked`, and the photo is tagged `Print allowed`. That's listed only under
  "Not in the vocabulary", so read that list in a preview.
- `was: Yes` claims every bare `Yes`, even one that came from `Release|Web|Yes`. If Permissions had
  `was: Release|Web`, it would move that path too.
- Weiss and Weiß are one name, and IŞIK doesn't find Işık.
- If you leave the vocabulary out of the command, a one-line sidecar can be read as one.

**Answers**
- An answer can't name a word that's blank, begins with `# `, or has `->` or a line break in it. The word
  `#`, or one with a control or direction character, can't be answered as the report shows it.
- Commenting out a place gives its answers to the place above. Spaces at a place's end are dropped.
- With `--no-synonyms`, a path that an answer drops or replaces loses its synonyms too, even one that
  two keywords share. That word isn't asked about, and an answer to it isn't applied, so the photo can
  miss a keyword that it would get without the option.

**Sidecars**
- Only `lr:hierarchicalSubject`, `dc:subject` and any `lr:weightedFlatSubject` are updated. Other
  programs' own lists keep the old keywords. Only those named TagsList, LastKeywordXMP or CatalogSets are
  pointed out, and only in a sidecar that changes.
- A sidecar is refused if it isn't UTF-8, or has a DOCTYPE, two of the same list, or keywords that aren't
  plain list items.
- An XML comment in a list goes with the keyword after it, and can be lost when that keyword is respelled
  or repeated.

**Saving**
- There are no backups, and a hard link to a saved sidecar keeps the old keywords.
- On a disk with no journal, such as FAT or exFAT, a power cut can lose the sidecar that's being saved.
  Memory cards and many portable drives are like that, so back those up first.
- A disk error just after a save counts the saved sidecar as failed. A report that can't be written gives
  exit code 101, perhaps with sidecars saved.
- In the instant before a sidecar's new file takes its place, another program's edit can be lost. If the
  sidecar is renamed in that instant, it keeps its old keywords, and the update is saved under the old
  name.
- What's moved during a run is either done or named as a failure, so run it again. But the search lists
  each folder just twice, at the start. It misses what leaves before the first listing or arrives after
  the second, and can miss what's moved twice meanwhile, by itself or with its parent.

## What's proved

These are proved for every input, given what was read from the vocabulary, the answers and the sidecar.
They don't say that a run never panics.

**The vocabulary's update**
- No path is lost. A path goes to a keyword if, and only if, the vocabulary leads it to just that one and
  it can't be a leftover. Any other stays as it is, and so does a current path, apart from its spelling.
- A whole former path never moves another path just because they share its last word, and a synonym
  alone never puts unknown words below its keyword.
- The only other new paths are for bare keywords that fit exactly one keyword and can't be leftovers, and
  each of those ends up on a path.
- Each flat list ends up with every keyword that the photo's paths run through, apart from headings, and
  gains no other word.
- A word of an old path leaves a flat list if, and only if, no remaining path needs it. A word that the
  vocabulary doesn't have leaves only if it was on a path that moved.
- A bare keyword that fits two keywords, or may be a leftover, stays, and is asked about unless a new
  path needs it. A path is asked about if it has some of the vocabulary's words but doesn't lead to one
  keyword. Nothing else is asked about.
- Applying the vocabulary again adds and removes no path and no word, if no synonyms were cleared.

**Answers and `--no-synonyms`**
- A word or a path gets the answer of the nearest place that holds the sidecar and has one. Only answers
  to what's listed for that photo are carried out.
- Answers never take a current path, or one that isn't answered. Each keyword that's chosen ends up on a
  path, and they give no other path. They never take a flat word that a remaining path needs.
- `--no-synonyms` takes just the synonyms that are described [above](#clearing-synonyms). If there are
  no answers, it changes no path, and takes no word that would be asked about. Without the option,
  nothing is cleared.

**Saving and the report**
- A sidecar changes only in its keyword lists, or where a missing list is added just after one. What's
  replaced holds no XML element but the list's own, so it can't take in an editing setting.
- All that's ever saved is the update of what that sidecar was read to hold. With `--apply`, each sidecar
  that was found and has a change is saved, or else fails. A preview saves nothing, and nor does a run
  whose answers were refused.
- The report has each unanswered question of each sidecar that didn't fail. The exit code is 3 if a
  sidecar or the search had a failure. A run that finishes with any other code gives 1 if there's such a
  question, and 0 if there's none.

Two more things are checked on every sidecar that changes, before it's saved: that only a list is written
in a list's place, and that the new file reads back with the intended keywords. If either is false, the
run stops with a panic.

## What's only tested

- Reading the vocabulary and the answers, and which spellings count as the same word.
- Reading XML: seeing every tag, decoding text, picking the right lists, and accepting a sound sidecar.
- Finding the sidecars, where they and the answers' places really are, and which folders and links count
  as failures, even if things are moved during the run.
- The rest of the report, including what it lists as not in the vocabulary, and so which of those words
  an answer can change.
- The order and layout of the new lists, and that a second run leaves every byte as it is.
- That keywords keep their meaning between the vocabulary's update and the answers, and end up the same
  whether or not an earlier run applied the vocabulary alone.
- That a crash, a power cut or a second run at the same time leaves each sidecar whole, and that another
  program's edit is kept, within the limits above.
