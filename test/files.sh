#!/bin/sh
# Runs the built program, $PROGRAM, on what a simulated disk can't show.
set -eu

printf 'Props\n\twas: Stuff\n\tWrap\n' > tree.txt

# Prints a sidecar with CR LF line endings, whose one path is $1|Wrap.
sidecar() {
  printf '%s\r\n' \
    '<rdf:RDF xmlns:rdf="http://www.w3.org/1999/02/22-rdf-syntax-ns#">' \
    '<rdf:Description xmlns:dc="http://purl.org/dc/elements/1.1/" note="Stuff &#233;"' \
    '  xmlns:lr="http://ns.adobe.com/lightroom/1.0/">' \
    "<dc:subject><rdf:Bag><rdf:li>Wrap</rdf:li><rdf:li>$1</rdf:li></rdf:Bag></dc:subject>" \
    "<lr:hierarchicalSubject><rdf:Bag><rdf:li>$1|Wrap</rdf:li></rdf:Bag></lr:hierarchicalSubject>" \
    '</rdf:Description></rdf:RDF>'
}

# Runs the program with --apply on $1, and checks its exit code and its last line. $4 is the answers
# file, if there is one.
apply() {
  code=0
  "$PROGRAM" tree.txt "$1" ${4:+--answers "$4"} --apply > out 2> err || code=$?
  [ "$code $(tail -n 1 out)" = "$2 $3" ] || { echo "$1: exit code $code"; tail out err; exit 1; }
}

sidecar Stuff > old
sidecar Props > new

# A saved file keeps its permissions, one that's up to date isn't touched, and nothing is left over.
mkdir shoot
cp old shoot/a.xmp
cp new shoot/b.xmp
chmod 640 shoot/a.xmp
touch -t 202001010000 shoot/b.xmp
apply shoot 0 '2 sidecars: 1 changed, 0 to review, 0 failed.'
cmp new shoot/a.xmp
ls -l shoot/a.xmp | grep -q '^-rw-r-----'
[ shoot/b.xmp -ot old ]
[ "$(ls -A shoot | tr '\n' ' ')" = 'a.xmp b.xmp ' ]

# One sidecar can be named by itself.
cp old single.xmp
apply single.xmp 0 '1 sidecar: 1 changed, 0 to review, 0 failed.'
cmp new single.xmp
apply single.xmp 0 '1 sidecar: 0 changed, 0 to review, 0 failed.'

# A link doesn't lead the run out of its folder, and a pipe doesn't hang it.
mkdir odd
cp old outside.xmp
ln -s ../outside.xmp odd/link.xmp
mkfifo odd/pipe.xmp
apply odd 3 '2 sidecars: 0 changed, 0 to review, 2 failed.'
cmp old outside.xmp

# What's reached by two routes is counted once, even if it fails.
ln -s odd alias
code=0
"$PROGRAM" tree.txt odd ./odd alias > out 2> err || code=$?
[ "$code $(cat out)" = '3 2 sidecars: 0 would change, 0 to review, 2 failed.' ] || { cat out; exit 1; }

# A link to a folder or to nowhere is a failure, and a hidden link or one to a raw isn't.
mkdir linked archive
cp old linked/a.xmp
cp old archive/b.xmp
touch outside.cr3
ln -s ../archive linked/archive
ln -s ../archive linked/.hidden
ln -s ../outside.cr3 linked/a.cr3
ln -s "$PWD/unplugged/photos" linked/drive
ln -s loop linked/loop
apply linked 3 '4 sidecars: 1 changed, 0 to review, 3 failed.'
printf "keyword-tree: linked/%s: it's a symbolic link, which isn't followed\n" archive drive loop |
  cmp - err
cmp new linked/a.xmp
cmp old archive/b.xmp

# Naming the link too has its folder searched.
rm linked/drive linked/loop
"$PROGRAM" tree.txt linked linked/archive --apply > out 2> err
[ "$(tail -n 1 out)" = '2 sidecars: 1 changed, 0 to review, 0 failed.' ]
[ ! -s err ]
cmp new archive/b.xmp

# A place goes by where it really is, even through a link that leaves the searched folder or comes
# before a `..`. It's relative to where the answers file really is, and adds no sidecar to the run.
mkdir -p asked/day/raws asked/other away
for name in asked/day/a asked/day/b asked/other/c away/d; do sidecar Cloth > "$name.xmp"; done
sidecar Cloth > cloth
ln -s ../away asked/.away
ln -s ../asked/day/raws away/raws
ln -s ../asked/day/b.xmp away/favorite
ln -s asked/answers.txt answers.txt
printf '%s\n  Cloth|Wrap -> %s\n' \
  .away Props .away/raws/.. 'Props|Wrap' "$PWD/away/favorite" '(keep)' > asked/answers.txt
apply asked 1 '3 sidecars: 1 changed, 1 to review, 0 failed.' answers.txt
cmp new asked/day/a.xmp
for name in asked/day/b asked/other/c away/d; do cmp cloth "$name.xmp"; done

# Answers can come from a pipe, which has no folder, if their places are absolute.
printf '%s\n  Cloth|Wrap -> (keep)\n' "$PWD" |
  apply asked 0 '3 sidecars: 0 changed, 0 to review, 0 failed.' /dev/stdin

# One place under two names is still one place, and a place has to be there just as it's written.
printf 'asked/.away\n  Wrap -> (drop)\naway\n  Wrap -> (keep)\n' > bad.txt
apply asked 2 '' bad.txt
grep -q '^keyword-tree: bad.txt:4: ' err
for place in none/../asked asked/day/a.xmp/ odd/pipe.xmp outside.cr3; do
  echo "$place" > bad.txt
  apply asked 2 '' bad.txt
  grep -q "^keyword-tree: bad.txt:1: this place isn't an existing" err
done
ln -s loop loop
echo loop > bad.txt
apply asked 2 '' bad.txt
grep -q "^keyword-tree: bad.txt:1: this place can't be looked at" err

# Thousands of photos, and a vocabulary of thousands of keywords.
seq 5000 | sed 's/^/Client /' >> tree.txt
text=$(cat old)
for session in $(seq 30); do
  mkdir -p "library/$session"
  for photo in $(seq 100); do printf '%s\n' "$text" > "library/$session/$photo.xmp"; done
done
apply library 0 '3,000 sidecars: 3,000 changed, 0 to review, 0 failed.'
cmp new library/30/100.xmp
apply library 0 '3,000 sidecars: 0 changed, 0 to review, 0 failed.'

# An answer for each of thousands of photos, and thousands more for all of them.
text=$(cat cloth)
for name in library/*/*.xmp; do
  printf '%s\n' "$text" > "$name"
  printf '%s\n  Cloth|Wrap -> Props|Wrap\n' "$name"
done > many.txt
{ echo .; seq 5000 | sed 's/.*/  Word & -> Client &/'; } >> many.txt
apply library 0 '3,000 sidecars: 3,000 changed, 0 to review, 0 failed.' many.txt
cmp new library/30/100.xmp

# Thousands of photos that only lose a synonym.
printf 'Props\n\t{gear}\n\tWrap\n' > tree.txt
text=$(sed 's|<rdf:li>Wrap<|<rdf:li>Gear</rdf:li>&|' new)
for name in library/*/*.xmp; do printf '%s\n' "$text" > "$name"; done
"$PROGRAM" tree.txt library --no-synonyms --apply > out
[ "$(tail -n 1 out)" = '3,000 sidecars: 3,000 changed, 0 to review, 0 failed.' ]
cmp new library/30/100.xmp
