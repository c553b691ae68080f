// Finds where the editions' values stand in their copies.
import bitset { BitSet }
import unicode
import ./roster { Edition, Roster }
import ./sentences { sentences_of, spacing }
import ./source { Tagged, ValueTag }

// `copies` has a text for each row of the roster.
pub fn found_in(roster: Roster, copies: [Text]) -> List<Tagged> {
  claim result.size == copies.size and every row, text in copies { result[row].text == text }

  if roster.value_columns().is_empty() { return copies.map(text => Tagged { text }) }
  holders = holders_of(copies)
  List.filled_by(copies.size, row => Tagged {
    text: copies[row],
    tags: tags_in(copies[row], row, roster, holders),
  })
}

// Returns the editions that have each sentence.
fn holders_of(copies: [Text]) -> Map<Str, BitSet> {
  var holders = Map<Str, BitSet>()
  for row, text in copies {
    for sentence in sentences_of(text) { holders.get_or_insert(sentence, BitSet.new()).add(row) }
  }

  holders
}

// Where a sentence or a value stands in a text.
data Span { start: Size, end: Size }

fn sentence_spans(text: Str) -> List<Span> {
  var spans = List<Span>(), end = 0
  for sentence in sentences_of(text) {
    start = text.skip(end, spacing)
    end = start + sentence.size
    spans.push(Span { start, end })
  }

  spans
}

fn tags_in(text: Str, row: Size, roster: Roster, holders: Map<Str, BitSet>) -> List<ValueTag> {
  sentences = sentence_spans(text)
  var matches = List<(Span, Size)>()
  for column in roster.value_columns() {
    value = roster.editions[row].values[column]
    if value.is_empty() { continue }
    others = roster.rows_with(column, value).complement(roster.editions.size)
    for span in places_of(value, text, char => unicode.is_letter(char) or unicode.is_digit(char)) {
      if not is_coincidence(text, touched_by(span, sentences), copy others, holders) {
        matches.push((span, column))
      }
    }
  }

  // The leftmost wins, then the longest, then the earliest column.
  matches.sort_by(((span, column)) => (span.start, -span.end, column))
  var tags = List<ValueTag>(), done = 0
  for (span, column) in matches {
    if span.start < done { continue }
    tags.push(ValueTag { offset: span.start, column })
    done = span.end
  }

  tags
}

// Returns true if the edition's text has the value outside its tags, and not as part of a longer
// number. Letters may stand beside it, as they do in scripts without spaces.
pub fn is_plain_in(value: Str, tagged: Tagged, edition: Edition) -> Bool {
  tags = tagged.tags.map(tag => Span {
    start: tag.offset,
    end: tag.offset + edition.values[tag.column].size,
  })

  places_of(value, tagged.text, char => unicode.is_digit(char))
    .any(span => touched_by(span, tags).is_empty())
}

// Returns the places where the value isn't part of a longer number, and has no character beside it
// that `hides` it. They may overlap.
fn places_of(value: Str, text: Str, hides: fn(Char) -> Bool) -> List<Span> {
  var spans = List<Span>(), next = 0
  while text.bytes[next..].find_bytes(value) is some(distance) {
    span = Span { start: next + distance, end: next + distance + value.size }
    var before = text[..span.start], after = text[span.end..]
    if not runs_into(before.next_back(), before.next_back(), hides)
        and not runs_into(after.next_char(), after.next_char(), hides) {
      spans.push(span)
    }

    next = span.start + 1
  }

  spans
}

// `neighbor` is the character on one side of a match, and `beyond` is the next one out.
fn runs_into(neighbor: Char?, beyond: Char?, hides: fn(Char) -> Bool) -> Bool {
  char = neighbor else return false
  if char is '.' | ',' { return beyond is some(next) and unicode.is_digit(next) }
  hides(char)
}

// `spans` are in order, and don't overlap.
fn touched_by(span: Span, spans: [Span]) -> [Span] {
  from spans

  first = spans.partition_point(other => other.end <= span.start)
  spans[first..spans.partition_point(other => other.start < span.end)]
}

// Returns true if one of the editions with another value has all of these sentences of the text.
fn is_coincidence(
  text: Str,
  sentences: [Span],
  take others: BitSet,
  holders: Map<Str, BitSet>,
) -> Bool {
  for span in sentences {
    others.retain_all(holders.get(text[span.start..span.end]) else panic("every copy was counted"))
  }

  not others.is_empty()
}
