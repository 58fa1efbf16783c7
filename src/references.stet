// How a request says which version of an article it means. A server that's restored from a backup
// uses its numbers again, so a member can give the CRC of their text too.
import crc
import json { Json }
import ./state { State }
import ./terms { Name, Version }

pub type Reference = bare(Version) | checked(Checked)
pub Reference is Json { tag = :untagged }

pub data Checked { version: Version, checksum: u32 } where version >= 1

pub Checked is Shown, FromText {
  misfit = "must be a version, a colon and a CRC of eight lowercase hex digits"

  fn text(self) -> Text { "{@version}:{@checksum.hex(8)}" }

  fn read(text: Str) -> Checked? {
    (number, digits) = text.cut(':')
    version = try Version.of(try number.to_int())
    checksum = try u32.of(try (try digits).bytes.parse_digits(16))
    if version == 0 { return none }

    // Only a frame's spelling counts, with no sign, capitals or extra zeros.
    checked = Checked { version, checksum }
    if "{checked}" == text { checked } else { none }
  }
}

pub fn Reference.number(self) -> Version {
  match self {
    :bare(version) => version
    :checked(checked) => checked.version
  }
}

// Whether the server has the text that a member means. Every article has the empty version 0.
pub spec fn is_known(given: Reference, state: State, name: Name) -> Bool {
  latest = state.articles.row(name)?.latest else 0
  match given {
    :bare(version) => version <= latest
    :checked(checked) => checked.version <= latest
      and state.texts.row((name, checked.version)) is some(text)
      and crc.crc32(0, text) == checked.checksum
  }
}

// Returns none unless the server has the text that a member means. CRCs aren't stored, as working
// them out for the largest handbook takes well under a second.
pub fn look_up(given: Reference, state: State, name: Name) -> Version? {
  claim result == if is_known(given, state, name) { some(given.number()) } else { none }

  if given.number() > state.latest(name) { return none }
  if given is :checked(checked)
      and crc.crc32(0, state.text(name, checked.version)) != checked.checksum {
    return none
  }

  given.number()
}
