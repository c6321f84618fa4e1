// What a run tells the photographer.
import printf
import ./sidecar
import ./update { Update }

pub type Report { is_preview: Bool, done: Int = 0, changed: Int = 0, failed: Int = 0 }

pub fn Report.new(is_preview: Bool) -> Report { Report { is_preview } }

pub fn Report.add(edit self, update: Update) {
  @done += 1
  if update.contents is not none { @changed += 1 }
}

pub fn Report.add_failure(edit self) { @failed += 1 }

pub fn Report.exit_code(self) -> u8 {
  if @failed > 0 { 3 } else { 0 }
}

// Returns the lines that end a run.
pub fn Report.lines(self) -> List<Text> {
  total = (@done + @failed).with_noun("sidecar", "sidecars")
  verb = if @is_preview { "would change" } else { "changed" }
  var lines: List<Text> = ["{total}: {@changed} {verb}, {@failed} failed."]
  if @is_preview and @changed > 0 { lines.push("Nothing was saved. To save, add --apply.") }
  lines
}

// Returns the lines that say how one sidecar changes.
pub fn changes(name: Str, update: Update) -> List<Text> {
  var lines: List<Text> = [shown(name)]
  for property in sidecar.Property.all {
    before = update.before.get(property) else continue
    after = update.after.get(property) else panic("an update keeps every list")
    (was, now) = (Set.of(before), Set.of(after))
    for item in was.difference(now) { lines.push("  - {property.noun} {shown(item)}") }
    for item in now.difference(was) { lines.push("  + {property.noun} {shown(item)}") }
    if was.size < before.size { lines.push("  - repeats in {property.label()}") }
  }

  lines
}

// File names and keywords come from other programs, and mustn't steer the terminal.
fn shown(text: Str) -> Text { printf.replace_control_chars(text) }
