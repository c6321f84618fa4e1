# keyword-tree

Applies a reorganized keyword tree to XMP sidecars. It updates each photo's keyword paths
(`lr:hierarchicalSubject`) and flat lists (`dc:subject`, and `lr:weightedFlatSubject` if it's there),
reports what it won't guess, and leaves every other byte as it was.

## Running it

    stet build
    tmp/main example/keywords.txt example/shoot

That's a preview, which saves nothing:

    example/shoot/IMG_0001.xmp
      - path Newborn|Posing|Wrap
      + path Poses|Swaddled
      - flat Newborn
      - flat Posing
      - flat Wrap
      + flat Poses
      + flat Swaddled
    example/shoot/IMG_0002.xmp
      + path Props|Baskets
      - flat Basket
      + flat Props
      + flat Baskets
    Not in the vocabulary, and kept:
      "sepia" in 1 sidecar
    To review, and left as it is:
      The bare keyword "Wrap" could be "Poses|Swaddled" or "Props|Wrap".
        example/shoot/IMG_0002.xmp
    2 sidecars: 2 would change, 1 to review, 0 failed.
    Nothing was saved. To save, add --apply.

With `--apply` it saves the changes, and keeps no backups. Close your photo editor first, and
afterwards have it read the metadata from the files. To settle a question, give those photos the right
keyword in your editor, or add a `was:` line, and run it again.

Name any number of folders or .xmp files. Folders are searched to any depth, without hidden names or
links. A sidecar that can't be read or saved is reported and left, and the rest are done. Sidecars have
to be UTF-8. Previewing 30,000 took 7 seconds, and saving them 30.

| Exit code | Meaning |
|-|-|
| 0 | There's nothing to review. |
| 1 | Some keywords need review. |
| 2 | It didn't start, because of the arguments or the vocabulary. |
| 3 | Some sidecars or folders couldn't be read or saved. |

## The vocabulary

Indent with tabs or spaces. You can start from Lightroom's exported keyword list.

    # A comment begins with # and a space.
    Poses
        was: Newborn|Posing
        Froggy
        Swaddled
            {bundled}
            was: Wrap
    [Permissions]
        Print allowed
            was: Release|Print|Yes

- `was: Wrap` is a former name, under the same parent or at the top level. `was: Newborn|Posing` is a
  whole former path. A keyword can have several of each, and its children come along, even those that
  you don't list. A former name or path can't still be in use in the same place.
- `{bundled}` is a synonym. It finds its keyword, and stays in a flat list that has it.
- `[Permissions]` is a heading. It's part of paths, but isn't added to flat lists.
- Capitals don't matter for matching, and photos get the vocabulary's spelling.

A bare keyword, which is one with no path, gets the path of the one keyword that it fits. If it fits
two, it's left and reported. So list every former path: if `Release|Web|Yes` is left out above, a bare
`Yes` fits only `Print allowed`. A path that has the vocabulary's words in a place that the vocabulary
doesn't explain is left and reported too.

## What's proved, and what's tested

Proved, for every input:
- The new contents of a sidecar differ from the old only in the places that were found to be its
  keyword lists, or where a missing list is added. Finding those places is only tested.
- The only thing that's ever saved is the update of what the sidecar was read to hold, and a preview
  saves nothing.
- A bare keyword gives a photo a new path only if exactly one keyword goes by that word.
- A flat word that a remaining path needs is never removed. One that was on none of the photo's paths
  is removed only if exactly one keyword goes by it.
- Each old path has a counterpart in the new list. That it's the right one is only tested.

The last three are about the plan for a photo. Before every save, the new file is read back and checked
to have the planned keywords.

Only tested: reading the vocabulary and the XML, that old names go and the flat list gets the new ones,
the report, that a second run changes nothing, and that a crash, a power cut or a second run at the
same time leaves each sidecar whole. An edit that another program saves during a run is kept, unless it
lands in the instant before the new file takes the old one's place.
