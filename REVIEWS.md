# Reviews

## 2027-01-07, at 0a5dc22

**I found no bug.** The cases under "For the owner to decide" break no written rule, but could hurt.

### What I tried
All of this was on the built program.
- About 50 photos by hand: merged, split and renamed parents, leftovers, odd and empty words, and byte
  order marks and line endings in each kind of file.
- 160,000 random photos with random vocabularies and answers, with and without `--no-synonyms`. None
  panicked, the flat lists were in step, a second run changed nothing, and applying the vocabulary first
  made no difference. The option did more than its ticket says only as in 3 below, and in the order of
  words that NOTES.md gives.
- 20,000 damaged or oddly laid out sidecars, including ones with text that looks like a keyword list.
  Each well-formed one that changed was still well-formed, and the same outside its lists. Files that
  were cut short, empty or doubled were refused.
- Links, pipes, hard links, a read-only sidecar, odd file names and very deep folders.
- A killed run, three runs at once, and an editor saving during a run. No sidecar was damaged, and no
  edit was lost.
- 30,000 sidecars with 6,000 keywords took 1 second to preview and 7 to save. An 18 MB sidecar, and one
  with 20,000 paths, each took under a second.

I didn't try a power cut, a full disk, locked folders, or a disk that ignores capitals.

### For the owner to decide
The worst come first.

1. **A web release can become a print release, with no question.** Should this be asked about?

       [Permissions]
           was: Release|Web
           Print allowed
               was: Release|Print|Yes

   The path `Release|Web|Yes` becomes `Permissions|Print allowed`, its old flat words go, and the exit
   code is 0. That follows from letting `Permissions|Yes` move, but it's the harm that the rule on
   leftovers was meant to stop. Without the first `was:` line, the path is asked about.
2. **A refusal can get the tag `Print allowed`.** Should a path be asked about when only a synonym takes
   its unknown words below a keyword?

       [Permissions]
           was: Release
           Print allowed
               {print}
               was: Release|Print|Yes

   `Release|Print|No` becomes `Permissions|Print allowed|No`, and the flat list gains `Print allowed`.
   The new path is listed as not in the vocabulary, but the exit code is 0.
3. **With answers, `--no-synonyms` can cost a photo a question or a keyword.** This is the second open
   question in NOTES.md. `Poses|Swaddled` and `Props|Wrap` both have `{cocoon}`. A photo has the path
   `Props|Wrap|Knit` and the flat word `cocoon`. The answers are `Props|Wrap|Knit -> (drop)` and
   `cocoon -> Poses|Swaddled`. Without the option it gets `Poses|Swaddled`. With it, it ends up with no
   keywords at all. `cocoon -> (keep)` doesn't hold the word either, and with no answer for it, nothing is
   asked. The ticket clears only for keywords that the paths "end up" running through.
4. **If `--answers` is given twice, the first file is ignored without a word,** even if it doesn't exist.
   With `sepia -> (keep)` for a shoot in the first, and `sepia -> (drop)` for the folder above in the
   second, the shoot loses `sepia`, with exit code 0. Should a second `--answers` be refused?
5. **Commenting out a place gives its answers to the place above.** After the lines `Smith`,
   `  sepia -> (drop)`, `# Smithson` and `  Wrap -> (drop)`, Smith's photos lose `Wrap`. The same goes
   for a folder whose name begins with `# `. And the place `Jo `, with a space at its end, means the
   folder `Jo`, even if both exist.
6. **Old keywords can stay, with exit code 0 and no mention.** A sidecar whose only keywords are in
   `digiKam:TagsList` isn't pointed out, since it doesn't change. A hard link to a saved sidecar, from
   outside the run, keeps the old keywords.
7. **A gallery can still show a synonym after `--no-synonyms`.** If Poses has `{positions}`, a photo with
   `Newborn|Posing|Baskets` keeps `positions`. Once that path is answered with `(keep)`, the report has
   nothing about the photo.
8. **README.md warns of three more.** `was: Yes` gave `Permissions|Print allowed` to a photo with only
   the flat words Release, Web and Yes. An editor's save in the instant before a sidecar is replaced can
   be lost, which I didn't see in 1,500 saves. A power cut on FAT or exFAT can lose a sidecar. There are
   no backups to go back to.
