// Picks out the snapshots that an earlier run left in the folder.
import io { Entry }

// It's snapshot-N.svg, where N is a whole number from 1, with no leading zero.
pub spec fn is_numbered(name: [u8]) -> Bool {
  name.size > 13
    and name.starts_with("snapshot-")
    and name.ends_with(".svg")
    and name[9] != '0'
    and every at in 9..name.size - 4 { '0' <= name[at] <= '9' }
}

fn is_numbered_snapshot(name: [u8]) -> Bool {
  claim result == is_numbered(name)

  rest = name.strip_prefix("snapshot-") else return false
  digits = rest.strip_suffix(".svg") else return false
  not digits.is_empty() and digits[0] != '0' and digits.all(digit => digit.is_digit())
}

// A file's device and inode, which are the same whatever it's called.
pub data Identity { device: Int, inode: Int }

// Returns their names in order of number. `saved` has the names that this run wrote.
pub fn among(entries: [Entry], saved: [Text], layout: [Identity]) -> List<Text> {
  claim every name in result {
    is_numbered(name.bytes)
      and not saved.has(name)
      and any entry in entries { entry.name == name and may_go(entry, layout) }
  }

  var names = List<Text>()
  for entry in entries {
    identity = Identity { device: entry.stat.device, inode: entry.stat.inode }
    if entry.stat.kind is :folder or layout.has(identity) { continue }
    if is_numbered_snapshot(entry.name) and not saved.has(entry.name) { names.push(entry.name) }
  }

  // A number may be too large for an Int, but a longer one is always larger.
  names.sort_by(name => (name.size, name[..]))
  names
}

// It's neither a folder nor the layout.
pub spec fn may_go(entry: Entry, layout: [Identity]) -> Bool {
  entry.stat.kind is not :folder and every file in layout {
    file.device != entry.stat.device or file.inode != entry.stat.inode
  }
}
