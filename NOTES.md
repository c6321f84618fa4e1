# Notes

## Rules that must always hold
1. My editing settings, and everything else outside the keyword lists, stay byte for byte the same.
2. A bare keyword that fits two branches is never assigned by guesswork. I'm asked instead. An
   answer of mine isn't guesswork.
3. An old parent keyword is removed only when no remaining path needs it.
4. Flat and nested keywords end up in step: each of the vocabulary's keywords on a photo's paths is
   in its flat list too, unless it's a [heading].
5. No path is lost, and a word that the vocabulary doesn't know goes only if it was on a path that
   moved. Only an answer of mine can remove any other.
6. Running it again, with the same answers or none, changes nothing.
7. A preview writes nothing, and a crash never leaves half a sidecar.
8. No photo gets a keyword from a loose word that my vocabulary shows may be a leftover, unless a
   `was:` line claims that word alone, or I've answered it.
9. A run that passes over a folder or an answers file of mine, other than a hidden folder, never exits
   with 0 or 1.
10. An answer never changes a photo outside its place, or one whose report wouldn't list that word or
    path.
11. The keywords end up the same whether or not I first applied the vocabulary without answers.
12. `--no-synonyms` itself removes nothing but synonyms, and only from flat lists. It never clears a
    word that fits a keyword which doesn't have it as a synonym.
13. A whole former path never moves another path just because they share its last word.
14. A synonym alone never puts unknown words below its keyword.

## Other rules

### Paths
- A path that's in the vocabulary means itself, even if it's one word: the top-level `Approved` stays,
  with no question, though `Print|Portfolio only` has `was: Approved`. Failing that, a `was:` line that
  has the whole path wins over a renamed parent or a synonym. If two keywords have it, it's asked about.
- Any other path of several words goes to a keyword only if its last word is that keyword's name, a
  synonym or alone on a `was:` line, and the words before it lead to its parent. The last word of another
  whole former path is no rival. If Props has `was: Stuff`, then `Stuff|Bowl` moves to `Props|Bowl`, even
  if `Props|Dish` has `was: Old|Bowl`.
- A path's first word that isn't a top-level keyword any more can mean each keyword that has it as a name,
  a synonym or a former name, until a later word tells them apart.
- A path is left for review if only a synonym leads up to its unknown words, as in `Poses|bundled|Blue`.
- A vocabulary is refused if a former name or path is still in use in the same place.

### Flat words and bare keywords
- A flat word isn't bare if it's on one of the photo's paths, before or after the update, or is a
  synonym of a keyword on one. So `Wrap` isn't asked about once `Knit` has brought `Props|Wrap|Knit`.
- A bare keyword gets no path of its own if another of the photo's paths runs through it.
- A bare keyword may be a leftover if it fits only as the last word of a whole former path. It also may if
  it's a parent on a whole former path which, cut off after the word, doesn't lead to this keyword alone.
  A first word leads there only if the keyword is at the top level. So with `Products|Print` and
  `was: Release|Print|Yes`, a bare `Print` is asked about. The photo's other words never settle it: `Yes`
  is asked about even beside the path `Permissions|Print allowed`.
- An old parent stays if no path moves it, as when a photo has `Newborn` as a path of its own beside
  `Newborn|Posing`, or has only flat words. It's listed if the vocabulary doesn't have it, and is
  otherwise treated as any bare keyword is.
- An old parent's synonym goes with it. If the synonym fits another keyword too, it stays and is asked
  about. If the old path could mean either of two parents, their synonyms count as bare.
- A path that's left for review still counts as far as it's a current path, both for the flat lists and
  for `--no-synonyms`. So `Props|Froggy` brings `Props`, and not `Froggy` from `Poses|Froggy`, and
  `Newborn|Posing|Baskets` doesn't clear the synonyms of Poses.
- A whole path in a flat list, such as `Newborn|Posing`, is kept as a word that the vocabulary doesn't
  have.
- A synonym or a heading that's in a flat list keeps its spelling, and so does a path that's left for
  review.
- Paths keep their order. New paths and new flat words go at the end, and exact repeats are dropped.

### Answers and `--no-synonyms`
- An answer is split at its first `->`. Comments, blank lines, capitals and spaces around words work as in
  the vocabulary. `(drop)` and `(keep)` never name a keyword, and a heading is written without brackets.
- An answer that matches nothing is fine. These are refused, and the first bad line is named: a place
  that isn't an existing folder or .xmp file or can't be looked at, a former path or a synonym on the
  right, and a second answer to the same thing for the same place. A second `--answers` is refused too.
- A place is absolute, or relative to the folder that the answers file is really in. It goes by where
  things really are, and its capitals matter if they do on its disk. A link is a sidecar's place if either
  its own name or its target's ends in .xmp. A place adds no sidecars to the run.
- An answer is for a flat word and a path alike, but only for the one that's listed. So
  `Poses|Froggy -> (drop)` takes that text out of a flat list, and leaves the current path.
- A photo's answers apply all together, after the vocabulary, and the flat lists follow as after any move.
  If that leaves something new to list, answers apply to it too. A path is replaced where it stands. Paths
  for flat words go after those that the vocabulary brings, in the flat words' order.
- A word that the vocabulary's update leaves stays in its place if a path needs it in the end, even one
  that came from answering what other answers left to list. But a heading or a synonym that the
  vocabulary's update removes isn't brought back by an answer's path, because of rule 11.
- `(keep)` holds a word only while the report would list it. So the word still goes with a path that's
  dropped or replaced, and takes the vocabulary's spelling once a path has it.
- `--no-synonyms` clears before a photo's answers and again after them, because of rule 11. If an answer
  brings a keyword whose name was just cleared, that's a new flat word. A bare synonym that's left for
  review stays, but a path's last word holds no synonym in a flat list: beside `Poses|Swaddled`, the path
  `cocoon` is asked about, and the flat word `cocoon` is cleared.

### Files
- A list that a sidecar lacks goes after its last keyword list, and declares its own namespace.
- A sidecar that's already up to date isn't rewritten. One that's saved keeps its permissions.
- A sidecar that's named twice is done once, under the first name, even if the other is spelled
  differently or goes through a link.
- A folder or a sidecar on the command line has to be there before the search begins, or the exit code
  is 2. Whatever vanishes later is one failure, and a folder's covers all that wasn't yet done in it. If
  the search finds it under a new name, it's done there, and the old name can still be a failure.
- A name that vanishes between being listed and being looked at is a failure even if it's named like a
  raw file, since it may have been a folder.
- A link inside a searched folder is a failure if it's named like a sidecar, leads nowhere, or leads to a
  folder, hidden or not, that the run doesn't search anyway. One that loops, or leads behind a locked
  folder, leads nowhere. Each is its own failure, even if two lead to one folder, or the run does its
  sidecar anyway. Hidden links, and links to other files such as raws, are passed over.
