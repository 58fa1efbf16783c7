// How one version of an article travels: as a whole copy or a patch, in a frame of a sync's reply.
// README.md describes the frames.
import crc
import json
import ./patches { Hunk }
import ./priority { Update }
import ./terms { Name, Version }

// One version of an article.
pub data Edition { version: Version, topic: Name, text: Text }

// `payload` is the text of `version` if `from` is 0, and otherwise a patch to the version `from`.
// `checksum` is that of the text, so that a member can tell if their own copy was damaged.
pub data Transfer {
  update: Update,
  from: Version,
  version: Version,
  topic: Name,
  checksum: u32,
  payload: List<u8>,
}

// Whether a member who holds `base` ends up with just `target`.
pub spec fn Transfer.delivers(self, base: Edition?, target: Edition) -> Bool {
  @version == target.version
    and if @from == 0 {
      @payload == target.text.bytes
    } else {
      base is some(held) and @from == held.version and any patch: List<Hunk> {
        json.spells(@payload, patch)
          and patches.turns_into(held.text.bytes, patch, target.text.bytes)
      }
    }
}

pub fn as_whole(update: Update, target: Edition) -> Transfer {
  Transfer {
    update,
    from: 0,
    version: target.version,
    topic: target.topic,
    checksum: crc.crc32(0, target.text),
    payload: copy target.text.bytes,
  }
}

pub fn as_patch(update: Update, base: Edition, target: Edition) -> Transfer {
  require base.version > 0
  claim result.delivers(base, target)

  payload = json.encode(patches.between(base.text, target.text)).into_bytes()
  Transfer { ..as_whole(update, target), from: base.version, payload }
}

// A tie goes to the whole copy, which doesn't depend on what the member holds.
pub fn cheapest(update: Update, base: Edition?, target: Edition) -> Transfer {
  claim result.delivers(base, target)
  claim result.frame_size() <= as_whole(update, target).frame_size()
  claim if base is some(held) {
    result.frame_size() <= as_patch(update, held, target).frame_size()
  }

  whole = as_whole(update, target)
  patch = as_patch(update, base else return whole, target)
  if patch.frame_size() < whole.frame_size() { patch } else { whole }
}

fn Transfer.header(self) -> Text {
  kind = if @from == 0 { "whole" } else { "patch" }
  about = "{@update.name} {@from} {@version} {@topic} {@update.reason.name} {@checksum.hex(8)}"
  "{kind} {about} {@payload.size}\n"
}

pub fn Transfer.frame_size(self) -> Int { @header().size + @payload.size + 1 }

pub fn Transfer.frame(self) -> List<u8> {
  claim result.size == @frame_size()

  concat([@header(), @payload, "\n"])
}
