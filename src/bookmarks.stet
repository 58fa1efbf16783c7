// The bookmarks that the server keeps for each member's devices.
import codec
import error
import server/http { SignedIn }
import ./holdings { Holdings }
import ./state { database, Device, State }
import ./terms { Bookmark, Name, max_devices }

fn unknown() -> error.Error {
  error.conflict("The device has no such bookmark.", code: "unknown_bookmark")
}

// Returns what a bookmark stands for.
pub fn look_up(state: State, member_id: Str, device: Name, bookmark: Bookmark) -> Holdings {
  state.bookmarks.get((member_id, device, bookmark)) else fail unknown()
}

// Returns a saved bookmark for these holdings, or none if there's no room for it. `sent` is the one
// that the sync started from.
pub fn save(
  caller: SignedIn<Text>,
  device: Name,
  sent: Bookmark?,
  holdings: Holdings,
) -> Bookmark? {
  claim before give(_, _, name, began, meaning, _) {
    name == device and began == sent and identical(meaning, holdings)
  }

  claim if succeeds and result is some(saved) {
    any give returned given { given == saved }
  }

  // A counter would give the same digits again after a restore from a backup.
  fresh: Bookmark = codec.hex(Random.bytes(8))
  database.change(
    caller,
    (state, tx) => give(edit state, tx.user_id, device, sent, holdings, fresh),
  ) catch error.Error { status: 507, .. } {
    return none
  }
}

// Returns `fresh`, unless the device already has a bookmark for these holdings. So a sync that
// changes nothing writes little, and one that's sent twice doesn't displace its own bookmark.
fn give(
  edit state: State,
  member_id: Str,
  name: Name,
  sent: Bookmark?,
  holdings: Holdings,
  fresh: Bookmark,
) -> Bookmark {
  claim if succeeds { state.bookmarks.row((member_id, name, result)) == holdings }

  // If this reply is lost, the bookmark that was sent can be sent again.
  claim if sent is some(bookmark) {
    state.bookmarks.row((member_id, name, bookmark))
      == (old state).bookmarks.row((member_id, name, bookmark))
  }

  // Another sync may have displaced it while the reply was being worked out.
  if sent is some(bookmark) and not state.bookmarks.has((member_id, name, bookmark)) {
    fail unknown()
  }

  devices = state.devices.get(member_id) else []
  kept = devices.first_where(device => device.name == name)?.bookmarks() else []
  same = kept.first_where(bookmark => state.bookmarks.get((member_id, name, bookmark)) == holdings)
  if same is none { state.bookmarks.insert((member_id, name, fresh), holdings) }
  given = same else fresh
  for bookmark in kept {
    if bookmark != given and bookmark != sent {
      state.bookmarks.remove((member_id, name, bookmark))
    }
  }

  var others = devices.filter(device => device.name != name)
  if others.size == max_devices {
    oldest = others.remove(0)
    for bookmark in oldest.bookmarks() {
      state.bookmarks.remove((member_id, oldest.name, bookmark))
    }
  }

  others.push(Device { name, given, sent })
  state.devices.put(member_id, others)
  given
}
