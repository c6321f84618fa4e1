import system { FakeDisk }

test "a name that's gone for good just after it's listed is a failure"
    with Fs, Disk, FileInfo, FileControl = FakeDisk.new() {
  Fs.files["s/a.xmp"] = []
  name = each("153", "b.xmp")
  Fs.list.answer_next(:ok(["a.xmp", name]))
  found = find_sidecars([Operand("s")])
  expect found.sidecars.keys() == ["/here/s/a.xmp"]
  expect found.failures.map((_, error) => error.unquoted()) == ["s/{name}: no such file or folder"]
}

test "a named folder that goes before its turn is a failure, and no refusal"
    with Fs, Disk, FileInfo, FileControl = FakeDisk.new() {
  Fs.files["s/a.xmp"] = []
  named = Operand("s")
  io.rename("s", "done")
  found = find_sidecars([named])
  expect found.failures.map((_, error) => error.unquoted()) == ["s: no such file or folder"]
}
