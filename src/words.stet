// Keyword names, and paths of them such as "Props|Baskets|Wicker".
import unicode

// A name as somebody spelled it. Two words mean the same if they have the same key, which ignores
// case, the spaces at either end and how an accent was typed.
pub data Word { text: Text, key: Text }

pub fn Word.new(text: Str) -> Word { Word { text, key: unicode.name_key(text) } }

pub fn split_path(text: Str) -> List<Word> {
  claim result.map(word => word.text.bytes) == text.parts('|')
  claim every word in result { word == Word(word.text) }

  text.split('|').map(name => Word(name))
}

pub fn path_text(path: [Word]) -> Text { path.map(word => word.text).join("|") }

// A path that stays is written just as it was read.
pub proof fn path_reads_back(text: Str) { claim path_text(split_path(text)) == text }

pub fn keys(path: [Word]) -> List<Text> {
  claim result == keys_in(path)

  path.map(word => word.key)
}

// Two paths are the same, however they're spelled, if they have the same keys.
pub spec fn keys_in(path: [Word]) -> [Text] { path.map(word => word.key) }

expect Word(" Cafe\u{301} ").key == Word("CAFÉ").key
expect path_text(split_path("Props | Wraps||")) == "Props | Wraps||"
expect keys(split_path("Props | Wraps")) == ["props", "wraps"]
