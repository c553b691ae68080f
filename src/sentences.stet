// Splits a text into sentences. A wrong guess here only changes how much editions can share.
import unicode

pub const spacing = ascii_set(" \t\r\n")

const byte_order_mark = "\u{feff}"
const abbreviations: List<Text> = ["Dr.", "Mr.", "Mrs.", "Ms.", "Prof.", "St."]

// Returns the sentences without the spacing around them. A line break always ends one.
pub fn sentences_of(text: Str) -> List<Str> {
  var sentences = List<Str>()

  // The mark is split off, so that it doesn't make the first sentence differ between copies.
  if text.starts_with(byte_order_mark) { sentences.push(byte_order_mark) }
  for line in text.trim_prefix(byte_order_mark).split('\n') {
    var rest = line.trim_chars(spacing), has_opener = false
    while not rest.is_empty() {
      size = first_sentence_size(rest, edit has_opener)
      sentences.push(rest[..size])
      rest = rest[size..].trim_chars(spacing)
    }
  }

  sentences
}

// A stop ends a sentence if a space follows it. Scripts with a wide stop don't use spaces.
type Mark = stop | wide_stop | closer | other

table mark_of(char: Char) -> Mark {
  '.' or '!' or '?' or '…' or '؟' or '।' => :stop
  '。' or '！' or '？'                   => :wide_stop
  '"' or '\'' or ')' or ']' or '”' or '’' or '»' or '」' or '』' or '）' => :closer
  else                                   => :other
}

// `has_opener` says whether the line has had a «, in this sentence or an earlier one.
fn first_sentence_size(line: Str, edit has_opener: Bool) -> Size {
  var at = 0, previous = Mark.other
  for char in line.chars {
    var mark = mark_of(char)
    if previous is :stop {
      // German and French close with these, but after a wide stop they open the next sentence.
      if char is '“' | '‘' | '«' | '‹' | '›' { mark = :closer }
      if has_opener and is_at_spaced_closer(line[..at], line[at..]) { mark = :closer }
    }

    if mark is :other {
      if previous is :wide_stop { return at }
      if previous is :stop and char is ' ' | '\t' and not runs_on(line[..at], line[at..]) {
        return at
      }
    }

    if mark is not :closer { previous = mark }
    if char == '«' { has_opener = true }
    at += char.utf8_size()
  }

  line.size
}

// French has a space between a stop and its ». A » that's right before a word opens a quotation.
fn is_at_spaced_closer(before: Str, after: Str) -> Bool {
  var behind = before
  if not (behind.next_back() is some(last) and mark_of(last) is :stop) { return false }
  rest = after.strip_prefix(" »")
    else after.strip_prefix("\u{a0}»")
    else after.strip_prefix("\u{202f}»")
    else return false
  (next, _) = rest.decode_char(0) else return true
  not (unicode.is_letter(next) or unicode.is_digit(next))
}

fn runs_on(before: Str, after: Str) -> Bool {
  (next, _) = after.trim_chars(spacing).decode_char(0) else return false
  abbreviations.any(word => ends_with_word(before, word)) or unicode.is_lower(next)
}

fn ends_with_word(text: Str, word: Str) -> Bool {
  var rest = text.strip_suffix(word) else return false
  previous = rest.next_back() else return true
  not (unicode.is_letter(previous) or previous.is_digit())
}
