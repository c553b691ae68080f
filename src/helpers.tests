// What the tests of several modules share.
import bitset { BitSet }
import ./passage { Passage }
import ./roster

// Two magazines in three countries. Yachts has no Irish edition, and prints only in the UK.
pub const magazines_csv = """
  edition,title,country,format
  garden-uk,garden,uk,print
  garden-uk-web,garden,uk,digital
  garden-ie,garden,ie,print
  garden-us,garden,us,print
  garden-us-web,garden,us,digital
  yachts-uk,yachts,uk,print
  yachts-uk-web,yachts,uk,digital
  yachts-us-web,yachts,us,digital

  """

pub fn magazines() -> roster.Roster { roster.parse(magazines_csv) }

// Shows each passage's text and then its editions, as in "A.01 B.1".
pub fn shown(passages: [Passage]) -> Text {
  passages.map(it => it.text + it.editions.list().map(row => "{row}").join("")).join(" ")
}

// Reads what `shown` writes, if there are at most ten editions and the texts have no digits.
pub fn passages_of(text: Str) -> List<Passage> {
  text.split(' ').map(word => {
    size = word.bytes.count(byte => not byte.is_digit())
    Passage {
      text: word[..size],
      editions: BitSet.of(word[size..].bytes.map(byte => Size(byte - '0'))),
    }
  })
}

// Makes a text from lines that have slashes between them. The slash of a closing tag stays.
pub fn page(lines: Str) -> Text { lines.replace("/", "\n").replace("<\n", "</") + "\n" }
