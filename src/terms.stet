// The handbook's basic values, and the limits on them.

pub const max_articles = 5_000
pub const max_article_bytes = 256 << 10
pub const max_devices = 4

// An ordinary member's role is 0. An admin is a moderator who outranks the others, and has at least
// `admin_role`.
pub const moderator_role = 1
pub const admin_role = 2

// The name of an article or a topic. It has no spaces, so a sync's reply needn't quote it.
pub type Name = Text where is_name(it), "must be 1 to 48 of a-z, 0-9 and -"

fn is_name(text: Str) -> Bool {
  1 <= text.size <= 48 and text.bytes.all(byte => byte is 'a'..='z' | '0'..='9' | '-')
}

pub type ArticleText = Text where it.size <= max_article_bytes

// An article's versions count from 1. Version 0 stands for having no copy of it.
pub type Version = Int where 0 <= it <= 999_999_999

// Why a correction is urgent. It can't end a line, so a sync's reply needn't quote it.
pub type Warning = Text where is_warning(it), "must be 1 to 200 bytes, with no control characters"

fn is_warning(text: Str) -> Bool {
  1 <= text.size <= 200 and text.bytes.all(byte => byte >= 0x20 and byte != 0x7f)
}

// What a device sends in place of listing all that it has.
pub type Bookmark = Text where is_bookmark(it), "must be 16 lowercase hex digits"

fn is_bookmark(text: Str) -> Bool {
  text.size == 16 and text.bytes.all(byte => byte is '0'..='9' | 'a'..='f')
}

// How patches to a version are found. A member may have part of one, and its rest is worked out
// afresh, so none of these may ever change its answers. A better way has to be a new case.
pub type Comparison = by_words | by_runs

expect is_name("fan-motor-2") and is_name("a".repeat(48))
expect not is_name(each("", "Fan", "fan motor", "fan\n", "año", "a".repeat(49)))
