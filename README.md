# keyword-tree

Applies a reorganized keyword tree to XMP sidecars. It updates each photo's keyword paths
(`lr:hierarchicalSubject`) and flat lists (`dc:subject`, and `lr:weightedFlatSubject` if it's there),
reports what it won't guess, and leaves every other byte as it was.

## Running it

    stet build
    tmp/main example/keywords.txt example/shoot

That's a preview, which saves nothing:

    example/shoot/IMG_0001.xmp
      - path Newborn|Posing|Wrap
      + path Poses|Swaddled
      - flat Newborn
      - flat Posing
      - flat Wrap
      + flat Poses
      + flat Swaddled
    example/shoot/IMG_0002.xmp
      + path Props|Baskets
      - flat Basket
      + flat Props
      + flat Baskets
    Not in the vocabulary, and kept:
      "sepia" in 1 sidecar
    To review, and left as it is:
      The bare keyword "Wrap" could be "Poses|Swaddled" or "Props|Wrap".
        example/shoot/IMG_0002.xmp
    2 sidecars: 2 would change, 1 to review, 0 failed.
    Nothing was saved. To save, add --apply.

With `--apply` it saves the changes, and keeps no backups. Close your photo editor first, and
afterwards have it read the metadata from the files. To settle a question, [answer it](#answering-the-report),
give those photos the right keyword in your editor, or add a `was:` line, and run it again.

Name any number of folders or .xmp files. Folders are searched to any depth, without hidden names.
A sidecar that can't be read or saved is reported and left, and the rest are done. Sidecars have to be
UTF-8. Previewing 30,000 took 7 seconds, and saving them 30.

A link inside a searched folder isn't followed. It's reported as one failure if it leads to a folder or
to nowhere, or is named like a sidecar. A link to a folder is no failure if the run searches that folder
anyway, so name the link too. Hidden links, and links to other files such as raws, are passed over.

A folder or a sidecar that's renamed, moved or removed during a run or a preview is either done, or named
as one failure, and the rest are done. Then run it again. Each folder is listed twice, so that a move from
one to another is noticed. These limits remain:

- The search comes first. What leaves before its folder is first listed, or arrives after the second
  listing, isn't seen. Something that's moved twice during the search, by itself or with its parent, can
  be missed too.
- If a sidecar is renamed in the instant before its new file takes its place, the update is saved under the
  old name, and the renamed one keeps its old keywords.

| Exit code | Meaning |
|-|-|
| 0 | There's nothing to review. |
| 1 | Some keywords need review. |
| 2 | It didn't start, because of the arguments, the vocabulary or the answers. |
| 3 | Some sidecars or folders vanished or couldn't be read or saved, or a link wasn't followed. |

## Answering the report

A `was:` line speaks for every photo. An answer speaks for one folder or one photo.

1. Preview, as above, and see what's listed under "To review" and "Not in the vocabulary".
2. Write your answers in a file, as in example/answers.txt:

       # What each shoot meant. Places are relative to this file's folder.
       .
           sepia -> (keep)
       shoot
           Wrap -> Props|Wrap

3. Preview with them, and add to them until nothing is left that you care about.

       tmp/main example/keywords.txt example/shoot --answers example/answers.txt

   Each photo shows the answers that changed it, and the lists have only what's unanswered:

       ...
       example/shoot/IMG_0002.xmp
         = answer on line 5
         + path Props|Baskets
         + path Props|Wrap
         - flat Basket
         + flat Props
         + flat Baskets
       2 sidecars: 2 would change, 0 to review, 0 failed.
       Nothing was saved. To save, add --apply.

4. Run the same command with `--apply`. Keep the file, since a run without it lists what you kept again.

An unindented line is a place: a folder, with everything below it, or one sidecar. It's absolute, or
relative to the answers file's folder, and goes by where things really are, however they're spelled or
linked. It adds no sidecars to the run. Each indented line is an answer for the place above, split at its
first `->`. Comments, blank lines, capitals and spaces around words work as in the vocabulary.

The left side is a whole word or path, as the report lists it. The right side is one of these:

| Answer | What it does |
|-|-|
| A keyword's whole current path | Replaces a path where it stands. Replaces a flat word, and brings the keyword's path as a bare keyword does. |
| `(drop)` | Removes the word or path. |
| `(keep)` | Leaves it, and stops listing it. |

Each photo is first updated by the vocabulary. Answers then apply, all together, to just what the report
would list for that photo, and the nearest place wins: the sidecar, then the deepest folder. The flat
lists follow as after any move, so a word that a remaining path needs stays, even if it's dropped. If
that leaves something new to list, answers apply to it too. An answer that matches nothing is fine.

A mistake stops the run before anything is saved, and names the first bad line. That includes a place
that isn't an existing folder or .xmp file, a former path or a synonym on the right, and a second answer
to the same thing for the same place. A second `--answers` stops it too, so keep all your answers in one
file.

## Clearing synonyms

A gallery that shows flat words as tags shows their synonyms too. To clear those out, add `--no-synonyms`,
to a preview or to `--apply`, with or without `--answers`:

    tmp/main example/keywords.txt example/shoot --no-synonyms

Both flat lists then lose the synonyms of each keyword that the photo's paths run through, parents and
headings included, whatever its capitals. Each is an ordinary line in the report, such as `- flat bundled`.
A later run without the option doesn't put them back.

- A path counts whether it was there already, moved, or came from a bare keyword or an answer. So a bare
  `bundled` brings `Poses|Swaddled`, and then goes. A path that an answer drops or replaces counts too.
- A path that's left for review counts for the keywords that it runs through, as `Props|Froggy` does for
  Props.
- A bare synonym that's left for review stays, and is asked about. `(keep)` holds a synonym only while
  the report would list it.
- A synonym stays if it's also a parent on one of the photo's paths, or the name of a keyword that they
  bring to the flat lists.
- A word is cleared only if every keyword that it fits has it as a synonym. If it fits another by name, or
  as the last word of a `was:` line, it stays as it does without the option. So if you have `Props|Wrap`,
  `wrap` isn't cleared as a synonym of Swaddled. A synonym that two keywords share is cleared.

## The vocabulary

Indent with tabs or spaces. You can start from Lightroom's exported keyword list.

    # A comment begins with # and a space.
    Poses
        was: Newborn|Posing
        Froggy
        Swaddled
            {bundled}
            was: Wrap
    [Permissions]
        Print allowed
            was: Release|Print|Yes

- `was: Wrap` is a former name, under the same parent or at the top level. `was: Newborn|Posing` is a
  whole former path. A keyword can have several of each, and its children come along, even those that
  you don't list. A former name or path can't still be in use in the same place.
- A whole former path moves only itself and what's below it. Its last word isn't a former name, so
  `Permissions|Yes` and `Posing|Froggy` are left and reported, unless you add `was: Yes` or `was: Posing`.
- `{bundled}` is a synonym. It finds its keyword, and stays in a flat list that has it, unless you
  [clear it](#clearing-synonyms).
- A synonym doesn't bring unlisted children along. If a path ends in words that the vocabulary doesn't
  have, and the word just before them leads to its keyword only as a synonym, as in `Poses|bundled|Blue`,
  it's left and reported. A name or a `was:` line does bring them, whatever they say. So
  `Release|Print|Yes|Revoked` becomes `Permissions|Print allowed|Revoked`, and the photo is tagged
  `Print allowed`. That's listed only under "Not in the vocabulary", so read that list in a preview.
- `[Permissions]` is a heading. It's part of paths, but isn't added to flat lists.
- Capitals don't matter for matching, and photos get the vocabulary's spelling.

A bare keyword is a flat word that none of the photo's paths accounts for, or a path of one word that
isn't a top-level keyword. It gets the path of the one keyword that it fits. If it fits two, it's left
and reported. It's also left and reported if it may be a leftover from another path, which is so if
either of these holds:

- It fits only as the last word of a whole former path, and not by name or synonym, as `Yes` does above.
- It's also a parent on some whole former path, and that path, cut off after the word, doesn't lead to
  this keyword alone. A first word leads there only if the keyword is at the top level. So if the
  vocabulary above had `Products|Print`, a bare `Print` would be asked about.

The photo's other words never settle it, but a flat word that one of the new paths needs isn't asked
about. A `was:` line with the word alone, under the keyword, overrides both. Take care with that:
`was: Yes` claims every bare `Yes`, even one that came from `Release|Web|Yes`. If Permissions had
`was: Release|Web`, it would move that path too.

A path that has the vocabulary's words in a place that the vocabulary doesn't explain is left and
reported too.

## What's proved, and what's tested

These are proved for every input, given what was read from the vocabulary, the answers and the sidecar.
They don't say that a run never panics.

Three things can change a photo: the vocabulary, your answers and `--no-synonyms`. The rules under
"Paths", "Each flat list" and "Questions" are about what the vocabulary does. The other two can change
more, and have rules of their own.

**The rest of the file**
- A sidecar changes only in its keyword lists, or where a missing list is added just after one.
- What's replaced runs from a list's start tag to its own end tag, and has no XML element in it but the
  list's own. So it can't take in an editing setting.

**Paths**
- No path is lost. A path moves if, and only if, the vocabulary leads it to exactly one keyword and it
  isn't a bare keyword that may be a leftover. Unknown words below that keyword come along, but only just
  after its name or what one of its `was:` lines has, and never after a synonym alone. Any other path stays
  as it is.
- A current path stays, apart from its spelling. A former path of several words goes to the keyword
  that lists it, or stays if two do.
- Any other path of several words goes to a keyword only if its last word is that keyword's name, a synonym
  or alone on a `was:` line, and the words before it lead to that keyword's parent in one of these ways. A
  first word needs no parent. The same goes for what's above words that the vocabulary doesn't have. So a
  whole former path never moves another path just because they share its last word.
- The only other new paths are for bare keywords that fit exactly one keyword and can't be leftovers,
  and each of those ends up on a path. A word of an old path, or a synonym of a keyword on one, isn't
  bare.
- Unless a `was:` line has it alone, a bare keyword only gets the path of a keyword that has it as its
  name or a synonym, and only if every former path that it's on passes through that keyword too.

**Each flat list**
- It ends up with every keyword that the photo's paths run through, apart from headings, and gains no
  other word.
- A word of one of the photo's old paths is removed if, and only if, no remaining path needs it, as one
  of its words or as a synonym. So is a former name or a synonym that fits just one keyword, unless
  it's bare and may be a leftover.
- A word that the vocabulary doesn't have is removed only if it was on a path that moved.

**Questions**
- A flat word that fits two branches stays, and is asked about with all of its meanings, unless it was on
  one of the photo's old paths or a new one needs it.
- A bare flat word that may be a leftover stays, and is asked about unless a new path needs it.
- A path is asked about if it has some of the vocabulary's words but doesn't lead to one keyword, or is
  a bare keyword that may be a leftover.
- Nothing else is asked about.

**Answers**
- A word or a path gets the answer of the nearest place that holds the sidecar and has one, and never
  any other place's. Finding where places and sidecars really are is only tested.
- If nothing that's listed for a photo has an answer other than `(keep)`, it gets just the vocabulary's
  update. Otherwise only the answers to what's listed are carried out, until none is left.
- Answers never take a current path, or one that isn't answered. Each keyword that's chosen ends up on a
  path, and they give no other path.
- They remove a flat word if, and only if, no remaining path needs it, and it's answered or would go
  after a move.
- The vocabulary is applied again after them, and that adds and removes no path. So a dropped path's
  words can't bring a keyword back, unless you've answered them too.

**`--no-synonyms`**
- It takes a word from a flat list if, and only if, that's a synonym of a keyword that the paths run
  through and of every other keyword that it fits, and is neither a parent on one of the paths nor the name
  of a keyword that they bring to the flat lists. The other words keep their order. It never takes a word
  that the vocabulary doesn't have.
- Without answers, it changes no path, and never takes a flat word that would be asked about.
- With answers, it clears both before and after them. So a path that an answer drops or replaces loses
  its synonyms too, even one that fits two keywords. That word then isn't asked about, and an answer to it
  isn't applied, so the photo can miss a path that it would get without the option.
- Without the option, nothing is cleared.

**The report**
- It has a line for each unanswered question, of each sidecar that didn't fail.
- The exit code is 3 if a sidecar failed, or if the search listed a folder or a link as a failure. A run
  that finishes with any other code gives 1 if there's an unanswered question, and 0 if there's none.

**Saving**
- The new lists are worked out by the rules above, from all of the sidecar's paths and flat words.
- The only thing that's ever saved is the update of what that sidecar was read to hold. With `--apply`,
  each sidecar that was found and has a change is saved, or else fails. A preview saves nothing, and nor
  does a run whose answers were refused.
- Applying the vocabulary to the new lists again adds and removes no path and no word. If synonyms were
  cleared from them, that's only tested.

Two things are checked on every sidecar that changes, before it's saved: that what's written in a list's
place is that list and nothing else, and that the new file reads back with the intended keywords. If
either is false, the run stops with a panic.

Only tested:
- Reading the vocabulary and the answers, and which spellings count as the same word.
- That the XML reader sees every tag and decodes text correctly, and that it picks the right lists by
  their namespace and depth. Also that it doesn't refuse a sound sidecar.
- Finding the sidecars, the folders that can't be searched and the links that count as failures.
- That what's moved during a run is done, or is named and counted as one failure.
- The rest of the report: its wording, the changes, answers and totals that it shows, which sidecars it
  names under a question, and the choices that it offers for a path.
- What the report lists as not in the vocabulary, and so which of those words and paths an answer can
  change.
- The order and layout of the new lists, and that a second run, with the same answers or none, leaves
  every byte as it is.
- That the keywords end up the same whether or not an earlier run applied the vocabulary alone.
- That keywords keep their meaning as they're passed between the vocabulary's update and the answers.
- That a crash, a power cut or a second run at the same time leaves each sidecar whole. An edit that
  another program saves during a run is kept, unless it lands in the instant before the new file takes
  the old one's place.

On a disk with no journal, such as FAT or exFAT, a power cut can lose the sidecar that's being saved.
Memory cards and many portable drives are like that, so back those up first.
