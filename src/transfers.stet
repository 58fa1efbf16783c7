// How one version of an article travels: as a whole copy or a patch, in a frame of a sync's reply.
// README.md describes the frames.
import codec
import crc
import json
import ./patches { Hunk }
import ./priority { Update }
import ./terms { Comparison, Name, Version }

// One version of an article.
pub data Edition { version: Version, topic: Name, text: Text, comparison: Comparison }

// `payload` is the text of `version` if `from` is 0, and otherwise a patch to the version `from`.
// `checksum` is that of the text, so that a member can tell if their own copy was damaged.
// `start` is how much of the payload they already have. The bound on a payload only bounds the
// digits in a header, as no patch between two articles comes near it.
pub data Transfer {
  update: Update,
  from: Version,
  version: Version,
  topic: Name,
  checksum: u32,
  payload: List<u8>,
  start: Size = 0,
} where start <= payload.size < 10_000_000_000

// Whether a member who holds `base` ends up with just `target`.
pub spec fn Transfer.delivers(self, base: Edition?, target: Edition) -> Bool {
  @version == target.version
    and if @from == 0 {
      @payload == target.text.bytes
    } else {
      base is some(held) and @from == held.version and any patch: List<Hunk> {
        json.spells(@payload, patch)
          and patches.turns_into(held.text.bytes, patch, target.text.bytes)
      }
    }
}

pub fn as_whole(update: Update, target: Edition) -> Transfer {
  Transfer {
    update,
    from: 0,
    version: target.version,
    topic: target.topic,
    checksum: crc.crc32(0, target.text),
    payload: copy target.text.bytes,
  }
}

pub fn patch_bytes(base: Str, target: Str, comparison: Comparison) -> List<u8> {
  json.encode(patches.between(base, target, comparison)).into_bytes()
}

pub fn as_patch(update: Update, base: Edition, target: Edition) -> Transfer {
  require base.version > 0
  claim result.delivers(base, target)

  payload = patch_bytes(base.text, target.text, target.comparison)
  Transfer { ..as_whole(update, target), from: base.version, payload }
}

// The bytes of a complete frame that depend on whether it's a patch or a whole copy.
pub spec fn price(from: Int, payload_size: Int) -> Int {
  signed_decimal(from).size + signed_decimal(payload_size).size + payload_size
}

// A tie goes to the whole copy, which doesn't depend on what the member holds.
pub fn cheapest(update: Update, base: Edition?, target: Edition) -> Transfer {
  claim result.delivers(base, target)
  claim result.frame_size() <= as_whole(update, target).frame_size()
  claim if base is some(held) {
    result.frame_size() <= as_patch(update, held, target).frame_size()
  }

  whole = as_whole(update, target)
  patch = as_patch(update, base else return whole, target)
  if patch.frame_size() < whole.frame_size() { patch } else { whole }
}

pub fn Transfer.remaining(self) -> Size {
  claim @start + result == @payload.size

  @payload.size - @start
}

// False for a resumed transfer whose article has been edited again since it began.
pub fn Transfer.is_latest(self) -> Bool { @version == @update.latest }

// The frame that README.md describes, for the next `count` bytes of the payload.
pub spec fn Transfer.framed(self, count: Int) -> [u8] {
  opaque

  if not 0 <= count <= @payload.size - @start { return [] }
  kind = if @from == 0 { "whole" } else { "patch" }
  checksum = codec.hex(@checksum.be_bytes())
  about = "{@update.name} {@from} {@version} {@topic} {@update.reason.name} {checksum}"
  range = if count == @payload.size { "{count}" } else { "{@start}+{count}/{@payload.size}" }
  latest = if @version == @update.latest { "" } else { " {@update.latest}" }
  "{kind} {about} {range}{latest}\n".bytes + @payload[@start..@start + count] + "\n".bytes
}

fn Transfer.header(self, range: Str) -> Text {
  claim result.size <= 153 + range.size

  kind = if @from == 0 { "whole" } else { "patch" }
  checksum = codec.hex(@checksum.be_bytes())
  about = "{@update.name} {@from} {@version} {@topic} {@update.reason.name} {checksum}"
  newer = if @is_latest() { "" } else { " {@update.latest}" }
  "{kind} {about} {range}{newer}\n"
}

// Says which bytes of the payload a frame has.
fn Transfer.range(self, count: Size) -> Text {
  if count == @payload.size { "{count}" } else { "{@start}+{count}/{@payload.size}" }
}

// The size of a frame that has the next `count` bytes.
pub fn Transfer.size_with(self, count: Size) -> Int {
  require count <= @remaining()
  claim result == @framed(count).size and result <= @piece_overhead() + count

  proof smaller_is_no_longer(count, @payload.size)
  @header(@range(count)).size + count + 1
}

// The size of a frame that has all of the remaining bytes.
pub fn Transfer.frame_size(self) -> Int {
  claim result == @framed(@remaining()).size

  @size_with(@remaining())
}

// The most that a piece's frame takes, apart from its share of the payload.
pub fn Transfer.piece_overhead(self) -> Int {
  claim result <= 186  // So the smallest budget has room for a piece and a bookmark.
  claim @framed(@remaining()).size <= result + @remaining()

  // No size has more than 10 digits.
  prove decimal(@start).size <= 10 and decimal(@payload.size).size <= 10
  proof smaller_is_no_longer(@remaining(), @payload.size)
  @header("{@start}+{@payload.size}/{@payload.size}").size + 1
}

// A frame with the next `count` bytes of the payload.
pub fn Transfer.frame(self, count: Size) -> List<u8> {
  require count <= @remaining()
  claim result == @framed(count)
  claim if count == @remaining() { result.size == @frame_size() }
  claim result.size <= @piece_overhead() + count

  proof smaller_is_no_longer(count, @payload.size)
  concat([@header(@range(count)), @payload[@start..@start + count], "\n"])
}

proof fn smaller_is_no_longer(small: Int, large: Int) {
  require 0 <= small <= large
  claim decimal(small).size <= decimal(large).size

  if small >= 10 { smaller_is_no_longer(small / 10, large / 10) }
}
