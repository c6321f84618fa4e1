# Notes

## Rules that must always hold
1. My editing settings, and everything else outside the keyword lists, stay byte for byte the same.
2. A bare keyword that fits two branches is never assigned by guesswork. I'm asked instead. An
   answer of mine isn't guesswork.
3. An old parent keyword is removed only when no remaining path needs it.
4. Flat and nested keywords end up in step: each of the vocabulary's keywords on a photo's paths is
   in its flat list too, unless it's a [heading].
5. No path is lost, and a word that the vocabulary doesn't know goes only if it was on a path that
   moved. Only an answer of mine can remove any other.
6. Running it again, with the same answers or none, changes nothing.
7. A preview writes nothing, and a crash never leaves half a sidecar.
8. No photo gets a keyword from a loose word that my vocabulary shows may be a leftover, unless a
   `was:` line claims that word alone, or I've answered it.
9. A run that passes over a folder or an answers file of mine, other than a hidden folder, never exits
   with 0 or 1.
10. An answer never changes a photo outside its place, or one whose report wouldn't list that word or
    path.
11. The keywords end up the same whether or not I first applied the vocabulary without answers.
12. `--no-synonyms` itself removes nothing but synonyms, and only from flat lists. It never clears a
    word that fits a keyword which doesn't have it as a synonym.
13. A whole former path never moves another path just because they share its last word.
14. A synonym alone never puts unknown words below its keyword.

## Other rules
- A whole path in a flat list, such as `Newborn|Posing`, is kept as a word that the vocabulary doesn't
  have.
- Other programs' own lists keep the old keywords. Only those named TagsList, LastKeywordXMP or
  CatalogSets are pointed out, and only for a sidecar that changes.
- For `--no-synonyms`, a path that's left for review counts only as far as it's a current path, and its
  last word holds no synonym in a flat list. So `Newborn|Posing|Baskets` doesn't clear the synonyms of
  Poses. Beside `Poses|Swaddled`, the path `cocoon` is asked about, and the flat word `cocoon` is cleared.
- `--no-synonyms` clears before a photo's answers and again after them, because of rule 11. So a synonym
  that two keywords share goes even if an answer takes away its path, with no question and no answer
  applied to it. If an answer brings a keyword whose name was just cleared, that's a new flat word, which
  goes at the end.
- A path that's in the vocabulary means itself. Failing that, a `was:` line that has the whole path
  wins over a renamed parent or a synonym.
- A top-level keyword's path means itself too. The path `Approved` stays, with no question, even if
  `Print|Portfolio only` has `was: Approved`.
- An old parent stays if no path moves it, as when a photo has `Newborn` as a path of its own beside
  `Newborn|Posing`, or has only flat words. It's listed if the vocabulary doesn't have it, and is
  otherwise treated as any bare keyword is.
- A path's first word that isn't a top-level keyword any more can mean each keyword that has it as a name,
  a synonym or a former name, until a later word tells them apart.
- In a path of several words, the last word of another whole former path is no rival to those. If Props
  has `was: Stuff`, then `Stuff|Bowl` moves to `Props|Bowl`, even if `Props|Dish` has `was: Old|Bowl`.
- A flat word isn't bare if it's on one of the photo's paths, before or after the update, or is a
  synonym of a keyword on one. So `Wrap` isn't asked about once `Knit` has brought `Props|Wrap|Knit`.
- An old parent's synonym goes with it. If the synonym fits another keyword too, it stays and is asked
  about. If the old path could mean either of two parents, their synonyms count as bare.
- A flat word that may be a leftover is asked about even if the photo already has its keyword, as `Yes`
  is beside the path `Permissions|Print allowed`.
- A bare keyword gets no path of its own if another of the photo's paths runs through it.
- Paths keep their order. New paths and new flat words go at the end, and exact repeats are dropped.
- A path brings the keywords that it runs through to the flat list, even if it's left for review. Its
  other words aren't added. So `Props|Froggy` brings `Props`, and not `Froggy` from `Poses|Froggy`.
- A synonym or a heading that's in a flat list keeps its spelling, and so does a path that's left for
  review.
- A list that a sidecar lacks goes after its last keyword list, and declares its own namespace.
- An XML comment inside a keyword list belongs to the item after it, and is removed with that item. It
  can also be lost when that keyword is respelled or repeated.
- A sidecar with a DOCTYPE, two of the same list, or keywords that aren't plain list items is refused.
- A sidecar that's already up to date isn't rewritten. One that's saved keeps its permissions, but not
  its hard links.
- A sidecar that's named twice is done once, under the first name, even if the other is spelled
  differently or goes through a link.
- A folder that vanishes is one failure, with all that wasn't yet done in it, even after the search. If
  the search finds it under a new name, it's done there, and the old name can still be a failure.
- A name that vanishes between being listed and being looked at is a failure even if it's named like a
  raw file, since it may have been a folder.
- A folder or a sidecar on the command line has to be there before the search begins, or the exit code
  is 2. If it vanishes later, that's a failure like any other.
- Each link that isn't followed is its own failure, even if two lead to one folder, or the run does its
  sidecar anyway. That includes a link to a hidden folder that isn't named. One that loops, or leads
  behind a locked folder, counts as leading nowhere.
- An answer is for a flat word and a path alike, but only for the one that's listed. So
  `Poses|Froggy -> (drop)` takes that text out of a flat list, and leaves the current path.
- Paths that answers bring go after those that the vocabulary brings, in the flat words' order.
- A word that the vocabulary's update leaves stays in its place if a path needs it in the end, even one
  that came from answering what other answers left to list. But a heading or a synonym that the
  vocabulary's update removes isn't brought back by an answer's path, because of rule 11.
- A word that's answered with `(keep)` still goes with a path that's dropped or replaced, and takes the
  vocabulary's spelling once a path has it.
- `(drop)` and `(keep)` can have any capitals, and never name a keyword. A heading is written without
  its brackets in an answer.
- If the answers file is a link, its places are relative to the folder that it's really in. A link is a
  sidecar's place if either its own name or its target's ends in .xmp.
- A place's capitals matter if they do on its disk. One that can't be looked at is a mistake, even if
  it has no answers.
- An answer can't name a word that's blank, is `#`, begins with `# `, or has `->` or a line break in it.
  Nor can a word with a control or direction character be answered as the report shows it.
