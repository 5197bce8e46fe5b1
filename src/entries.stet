// The entries of a LIST chunk, which are small chunks themselves. Each is kept as it was read, so
// that an edit of one leaves the others alone, whatever they hold.
import ./riff { header_size }

pub type Id = [u8; 4]

// Entries of a cue list begin with the number of their cue.
pub data Key { id: Id, cue: u32? = none }

// A key that's removed keeps its place, so that setting it again doesn't disturb the others.
pub type Entries {
  payloads: Map<Key, List<List<u8>>>,
  originals: Map<Key, List<List<u8>>>,  // what was read, for each key that's been set or removed
}

pub fn Entries.new() -> Entries { Entries { payloads: Map(), originals: Map() } }

// `body` is what follows the list's type. Returns none if it's damaged.
pub fn parse(body: [u8], is_by_cue: Bool) -> Entries? {
  claim never panics

  var entries = Entries.new(), rest = body

  // Some programs end the list with zeros, and some leave out its last pad byte.
  last_used = body.find_last_where(byte => byte != 0) else return entries
  while body.size - rest.size <= last_used {
    if rest.size < header_size { return none }
    size = Int(rest.load_le32(4))
    payload = try rest.slice(header_size, header_size + size)
    key = Key {
      id: [rest[0], rest[1], rest[2], rest[3]],
      cue: if is_by_cue { payload.le32(0) } else { none },
    }

    entries.payloads.get_or_insert(key, []).push(payload)
    rest = rest[min(header_size + riff.padded(size), rest.size)..]
  }

  entries
}

pub fn Entries.get(self, key: Key) -> [u8]? { (try (try @payloads.get(key)).first())[..] }

pub fn Entries.set(edit self, key: Key, take payload: List<u8>) { @put(key, [payload]) }

pub fn Entries.remove(edit self, key: Key) {
  if @payloads.has(key) { @put(key, []) }
}

fn Entries.put(edit self, key: Key, take payloads: List<List<u8>>) {
  previous = replace(edit @payloads.get_or_insert(key, []), payloads)
  if not @originals.has(key) { @originals[key] = previous }
}

// Adds zeros to the last entry that's new or changed. Returns false if there's none.
pub fn Entries.pad(edit self, count: Size) -> Bool {
  // An entry that's as it was read stays so, and any other gains nothing but zeros at its end.
  claim every key: Key {
    @payloads.get(key) == (old self).payloads.get(key)
      or ((old self).is_changed(key)
        and (old self).get(key) is some(exact)
        and @get(key) is some(padded)
        and padded == exact + List.filled(count, u8(0)))
  }

  last = @keys().last_where(key => @is_changed(key)) else return false
  @payloads[last][0].grow_by(count, 0)
  true
}

fn Entries.is_changed(self, key: Key) -> Bool {
  @originals.get(key) is some(original) and @get(key) is some(now) and original.first() != now
}

pub fn Entries.keys(self) -> List<Key> { @payloads.keys() }

// Returns the payload of the LIST chunk, or nothing if there are no entries.
pub fn Entries.encode(self, list_type: Id) -> List<u8> {
  var output = List<u8>()
  for key, payloads in @payloads {
    for payload in payloads {
      if output.is_empty() { output.extend(list_type) }
      riff.put_chunk(edit output, key.id, payload)
    }
  }

  output
}
