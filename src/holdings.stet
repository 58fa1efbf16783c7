// What one device has of the handbook. A sync starts from this, and a bookmark stands for it.
import ./terms { Name, Version }

// By article, the version of the device's copy, and the version that its last notice named.
pub data Holdings { copies: Map<Name, Version> = Map(), notices: Map<Name, Version> = Map() }

// Returns 0 if there's no copy.
pub fn Holdings.held(self, name: Name) -> Version { @copies.get(name) else 0 }

// Version 0 gets no entry, so that a name which the server doesn't have takes no room.
pub fn Holdings.hold(edit self, name: Name, version: Version) {
  if version == 0 { _ = @copies.swap_remove(name) } else { @copies[name] = version }
}
