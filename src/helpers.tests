// What the tests of several modules share.
import ./roster

// Two magazines in three countries. Yachts has no Irish edition, and prints only in the UK.
pub const magazines_csv = """
  edition,title,country,format
  garden-uk,garden,uk,print
  garden-uk-web,garden,uk,digital
  garden-ie,garden,ie,print
  garden-us,garden,us,print
  garden-us-web,garden,us,digital
  yachts-uk,yachts,uk,print
  yachts-uk-web,yachts,uk,digital
  yachts-us-web,yachts,us,digital

  """

pub fn magazines() -> roster.Roster { roster.parse(magazines_csv) }
