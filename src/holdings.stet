// What one device has of the handbook. A sync starts from this, and it's saved for each bookmark.
import ./priority { Update }
import ./terms { Name, Version }
import ./transfers { Transfer }

// By article, the version of the device's copy, and the version that its last notice named.
pub data Holdings { copies: Map<Name, Version> = Map(), notices: Map<Name, Version> = Map() }

// Returns 0 if there's no copy.
pub fn Holdings.held(self, name: Name) -> Version { @copies.get(name) else 0 }

// Version 0 gets no entry, so that a name which the server doesn't have takes no room.
pub fn Holdings.hold(edit self, name: Name, version: Version) {
  if version == 0 { _ = @copies.swap_remove(name) } else { @copies[name] = version }
}

// Whether this is what a device that had `start` has after these transfers and notices.
pub spec fn Holdings.follows(self, start: Holdings, finished: [Transfer], told: [Update]) -> Bool {
  every name: Name {
    received = finished.last_where(transfer => transfer.update.name == name)?.version
    noticed = told.last_where(update => update.name == name)?.latest
    @held(name) == (received else start.held(name))
      and @notices.get(name) == (noticed else start.notices.get(name))
  }
}

pub fn Holdings.after(take self, finished: [Transfer], told: [Update]) -> Holdings {
  claim result.follows(old self, finished, told)

  for transfer in finished { @hold(transfer.update.name, transfer.version) }
  for update in told { @notices[update.name] = update.latest }
  self
}
