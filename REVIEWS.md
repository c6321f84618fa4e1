# Reviews

## 2027-01-07, at 0a5dc22

**I found no bug.** The cases under "For the owner to decide" break no written rule, but could hurt.

### What I tried
All of this was on the built program.
- About 50 photos by hand: merged, split and renamed parents, leftovers, odd and empty words, and byte
  order marks and line endings in each kind of file.
- 160,000 random photos with random vocabularies and answers, with and without `--no-synonyms`. None
  panicked, the flat lists were in step, a second run changed nothing, and applying the vocabulary first
  made no difference. The option did more than its ticket says only as in 3 below, and in the order of
  words that NOTES.md gives.
- 20,000 damaged or oddly laid out sidecars, including ones with text that looks like a keyword list.
  Each well-formed one that changed was still well-formed, and the same outside its lists. Files that
  were cut short, empty or doubled were refused.
- Links, pipes, hard links, a read-only sidecar, odd file names and very deep folders.
- A killed run, three runs at once, and an editor saving during a run. No sidecar was damaged, and no
  edit was lost.
- 30,000 sidecars with 6,000 keywords took 1 second to preview and 7 to save. An 18 MB sidecar, and one
  with 20,000 paths, each took under a second.

I didn't try a power cut, a full disk, locked folders, or a disk that ignores capitals.

### For the owner to decide
The worst come first.

1. **A web release can become a print release, with no question.** Should this be asked about?

       [Permissions]
           was: Release|Web
           Print allowed
               was: Release|Print|Yes

   The path `Release|Web|Yes` becomes `Permissions|Print allowed`, its old flat words go, and the exit
   code is 0. That follows from letting `Permissions|Yes` move, but it's the harm that the rule on
   leftovers was meant to stop. Without the first `was:` line, the path is asked about.
2. **A refusal can get the tag `Print allowed`.** Should a path be asked about when only a synonym takes
   its unknown words below a keyword?

       [Permissions]
           was: Release
           Print allowed
               {print}
               was: Release|Print|Yes

   `Release|Print|No` becomes `Permissions|Print allowed|No`, and the flat list gains `Print allowed`.
   The new path is listed as not in the vocabulary, but the exit code is 0.
3. **With answers, `--no-synonyms` can cost a photo a question or a keyword.** This is the second open
   question in NOTES.md. `Poses|Swaddled` and `Props|Wrap` both have `{cocoon}`. A photo has the path
   `Props|Wrap|Knit` and the flat word `cocoon`. The answers are `Props|Wrap|Knit -> (drop)` and
   `cocoon -> Poses|Swaddled`. Without the option it gets `Poses|Swaddled`. With it, it ends up with no
   keywords at all. `cocoon -> (keep)` doesn't hold the word either, and with no answer for it, nothing is
   asked. The ticket clears only for keywords that the paths "end up" running through.
4. **If `--answers` is given twice, the first file is ignored without a word,** even if it doesn't exist.
   With `sepia -> (keep)` for a shoot in the first, and `sepia -> (drop)` for the folder above in the
   second, the shoot loses `sepia`, with exit code 0. Should a second `--answers` be refused?
5. **Commenting out a place gives its answers to the place above.** After the lines `Smith`,
   `  sepia -> (drop)`, `# Smithson` and `  Wrap -> (drop)`, Smith's photos lose `Wrap`. The same goes
   for a folder whose name begins with `# `. And the place `Jo `, with a space at its end, means the
   folder `Jo`, even if both exist.
6. **Old keywords can stay, with exit code 0 and no mention.** A sidecar whose only keywords are in
   `digiKam:TagsList` isn't pointed out, since it doesn't change. A hard link to a saved sidecar, from
   outside the run, keeps the old keywords.
7. **A gallery can still show a synonym after `--no-synonyms`.** If Poses has `{positions}`, a photo with
   `Newborn|Posing|Baskets` keeps `positions`. Once that path is answered with `(keep)`, the report has
   nothing about the photo.
8. **README.md warns of three more.** `was: Yes` gave `Permissions|Print allowed` to a photo with only
   the flat words Release, Web and Yes. An editor's save in the instant before a sidecar is replaced can
   be lost, which I didn't see in 1,500 saves. A power cut on FAT or exFAT can lose a sidecar. There are
   no backups to go back to.

## 2027-01-07, a second review, at 68a9c6c

**I found four bugs, all rare or small.** None loses a keyword or an editing setting. The cases use
example/keywords.txt unless they give a vocabulary.

### What I tried
I looked where the first review didn't, on the built program.
- About 1,100 runs with a fault injected by `strace`, mostly one call at a time: no permission, a full
  disk, an I/O error, a missing file or a kill. No sidecar was damaged, and the next run always finished
  the job and left no stray file. Only a folder or a file that vanished during the search was missed
  without a word, as in bug 1.
- 33,300 random photos, to check the report against the saved file. The `-` and `+` lines, the lists and
  the preview all matched it, and each answer to something listed was shown. No answer changed a photo
  that didn't list its word or path. Reversing the answers or the lists gave the same keywords.
- Sidecars written by hand in the styles of darktable and ExifTool, and other programs' keyword lists.
- Answers pasted from the report, non-English names, typos in the vocabulary, and mistyped commands.
- Folder names that differ only in invalid bytes, 255-byte file names, and links named on the command
  line. A saved sidecar kept its owner and its extended attributes.
- 30,000 sidecars with 3,000 clients who each have Baby, Mom, Dad and Sibling took up to 10 seconds to
  preview. 30,000 in one folder took 6 to save.

I didn't try a power cut, a network drive, or a disk that ignores capitals.

### Bugs
The worst come first.

1. **A folder that's renamed during the search is passed over, with exit code 0.**
   - Input: a folder `s` with 300 folders of 100 sidecars, each with `Newborn|Posing|Wrap`. Start
     `tmp/main example/keywords.txt s --apply`, and 10 ms later rename `s/153` to `s/153 done`.
   - Right: those photos are updated, or a failure is reported with exit code 3. By rule 9 in NOTES.md,
     a run that passes over a folder never exits with 0 or 1. A rename a little later does give 3.
   - Seen: `29,900 sidecars: 29,900 changed, 0 to review, 0 failed.`, no warning and exit code 0. The
     renamed folder's photos weren't updated. Previews missed a folder in all four tries at 5 and 10 ms,
     and in none from 50 ms on. I'd expect a slow drive to leave longer.
2. **Some words can't be answered as the report lists them.**
   - Input: the flat word `Smith` with an invisible direction mark, U+200E, before it, as pasted text can
     have. The report lists `"�Smith"`. Copy that into an answer: `�Smith -> (drop)`.
   - Right: the word is dropped. README.md says that the left side is the word "as the report lists it",
     and this isn't among the words that NOTES.md says an answer can't name.
   - Seen: the answer does nothing, and the word is listed again. Nor does `Smith -> (drop)` work. Only
     the invisible mark itself matches, and the report doesn't say which it is. Pasted answers also did
     nothing for a word with a tab or U+0092 inside it, and for the word `#`.
3. **Some other programs' lists keep the old keywords with no warning, in a sidecar that changes.**
   - Input: `Newborn|Posing|Wrap` in `lr:hierarchicalSubject`, and also in `acdsee:keywords`
     (`http://ns.acdsee.com/iptc/1.0/`).
   - Right: `! acdsee:keywords isn't updated`, as for `digiKam:TagsList`. NOTES.md says that other
     programs' own lists are pointed out for a sidecar that changes, and gives digiKam's as an example.
   - Seen: the path moves, and the report doesn't mention the other list. The same goes for
     `MicrosoftPhoto:LastKeywordIPTC` and `mwg-kw:Keywords`.
4. **An XML comment is lost although its keyword stays.**
   - Input: a `dc:subject` whose bag has these items.

         <!--first--><rdf:li>sepia</rdf:li>
         <!--pose note--><rdf:li>froggy</rdf:li>
         <!--second--><rdf:li>sepia</rdf:li>

   - Right: `first` and `pose note` stay, and `second` goes with the repeat. By NOTES.md, a comment
     belongs to the item after it, and is removed with that item.
   - Seen: the list begins `<!--second--><rdf:li>sepia</rdf:li><rdf:li>Froggy</rdf:li>`.

### For the owner to decide
These break no written rule, but could hurt. The worst come first.

1. **`--no-synonyms` can erase another keyword's own name, with no question and no answers in use.**
   The vocabulary has `Props|Wrap`, and `Poses|Swaddled` with `{wrap}`. A photo has only the flat words
   Swaddled, Props and Wrap. It gets the paths `Poses|Swaddled` and `Props`, and loses `Wrap`, the only
   sign of which prop it was, with exit code 0. Without the option the word stays, but isn't asked about,
   and `Wrap -> Props|Wrap` does nothing. Should a synonym that's also a keyword's name be asked about?
2. **A refusal can get the tag `Print allowed` without any synonym.** This widens item 2 of the first
   review. `Release|Print|Yes|Revoked` becomes `Permissions|Print allowed|Revoked`. And if Print allowed
   has `was: Print`, then `Print|No` becomes `Permissions|Print allowed|No`. Each gains the flat word, and
   is listed only as not in the vocabulary, with exit code 0.
3. **Weiss and Weiß count as one name.** If the vocabulary has `Clients|Weiß`, a photo with
   `Clients|Weiss` is moved to that family, with exit code 0. A vocabulary with both is refused. Turkish
   capitals go the other way: `IŞIK` doesn't find `Işık`, though it's listed.
4. **A sidecar can be saved with no record of what changed.** If the disk gives an error just after the
   save, the sidecar counts as failed and its changes aren't shown, though it has the new keywords. If the
   report is sent to a full disk, the run stops with exit code 101 after saving some. There are no backups.
5. **If the vocabulary is left out, the first sidecar can be read as one.** `tmp/main shoot/*.xmp --apply`
   changed nothing and gave exit code 0, when the first sidecar had only a flat word.
