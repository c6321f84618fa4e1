# Notes

## Open questions
- The spec gives no syntax for the vocabulary. It's Lightroom's keyword list, which has synonyms but
  no former names, with `was:` lines added for those.
- The spec doesn't say which XMP properties are the keyword lists. The paths are Lightroom's
  `lr:hierarchicalSubject`, which Bridge, darktable and Capture One write too.
- The spec doesn't say whether a synonym on a photo gives way to the keyword's own name. It stays,
  since Lightroom puts synonyms in the flat list on purpose. A former name is replaced.

## Rules that must always hold
1. My editing settings, and everything else outside the keyword lists, stay byte for byte the same.
2. A bare keyword that fits two branches is never assigned by guesswork. I'm asked instead.
3. An old parent keyword is removed only when no remaining path needs it.
4. Flat and nested keywords end up in step: a keyword on a photo's path is in its flat list too.
5. I never lose a keyword that the vocabulary doesn't know.
6. Running it a second time changes nothing.
7. A preview writes nothing, and a crash never leaves half a sidecar.
