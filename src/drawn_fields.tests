// A plain model of the labels in bext, cart and ID3, from the README's words. It keeps what each
// text shows beside its bytes, so that it never has to read one.
import ./drawn { Seen, Sketch, Small }
import ./samples { bext, cart, chunk, frame, id3_tag, noise }

// There are few of these, so that texts often match. `utf16` is for those that aren't Latin-1.
pub table Wording | unit: Str     | count: Size | utf16: [u8] {
  empty           | ""            | 0           | []
  short           | "Ebb"         | 1           | []
  longer          | "Tides"       | 1           | []
  wide            | "–"           | 3           | [0x13, 0x20]
  with_tab        | "Ebb\t"       | 1           | []
  as_shown        | "Ebb\u{fffd}" | 1           | ['E', 0, 'b', 0, 'b', 0, 0xfd, 0xff]
  fills_a_cart    | "é"           | 32          | []
  fills_a_bext    | "é"           | 128         | []
}

pub fn Wording.text(self) -> Text { @unit.repeat(@count) }

fn Wording.shown(self) -> Text { @text().replace("\t", "\u{fffd}") }

fn Wording.body(self, version: u8) -> List<u8> {
  if version == 4 { return concat([[3], @text()]) }
  if @utf16.is_empty() {
    return concat([[0], @text().char_list().map(letter => u8(Int(letter)))])
  }

  concat([[1, 0xff, 0xfe], List.filled(@count, copy @utf16).join([])])
}

// These are in the order that show prints them.
pub table Name | label: Str         | tag: Str | frame_id: Str {
  description  | "bext.description" | "title"  | ""
  cart_title   | "cart.title"       | "title"  | ""
  cart_artist  | "cart.artist"      | "artist" | ""
  id3_title    | "id3.title"        | "title"  | "TIT2"
  id3_artist   | "id3.artist"       | "artist" | "TPE1"
  id3_album    | "id3.album"        | "album"  | "TALB"
  title        | "title"            | "title"  | ""
  artist       | "artist"           | "artist" | ""
  album        | "album"            | "album"  | ""
}

pub fn Name.is_tag(self) -> Bool { @label == @tag }

// A frame that's drawn as another label is one that's never edited.
pub data DrawnTag { is_2_4: Bool, frames: List<(Name, Wording)>, spare: Small, behind: Small }

// `places` says where each chunk goes among a sketch's.
pub data DrawnFields { bext: Wording?, cart: (Wording, Wording)?, id3: DrawnTag?, places: [u8; 3] }

data Stored { name: Name, shown: Text, bytes: List<u8> }

// `stored` has the labels that aren't frames.
pub type Model { drawn: DrawnFields, stored: List<Stored>, frames: List<Stored>, tag_size: Size }

// Other programs leave things behind a text's zero, and set flags.
fn old_field(name: Name, wording: Wording, size: Size) -> Stored {
  text = wording.text().first_bytes(size)
  bytes = concat([text, "\0old"]).first_items(size)
  Stored { name, shown: text.replace("\t", "\u{fffd}"), bytes }
}

pub fn Model.new(drawn: DrawnFields) -> Model {
  var model = Model { drawn, stored: [], frames: [], tag_size: 0 }
  if drawn.bext is some(text) { model.stored.push(old_field(:description, text, 256)) }
  if drawn.cart is some((title, artist)) {
    model.stored += [old_field(:cart_title, title, 64), old_field(:cart_artist, artist, 64)]
  }

  tag = drawn.id3 else return model
  for (name, wording) in tag.frames.first_items(6) {
    bytes = if name.frame_id.is_empty() {
      frame(model.version(), "PRIV", noise(wording.count), flags: [1, 2])
    } else {
      frame(model.version(), name.frame_id, wording.body(model.version()) + [0, 0], flags: [
        0x20, 0,
      ])
    }

    model.frames.push(Stored { name, shown: wording.shown(), bytes })
  }

  model.tag_size = model.frames.sum(stored => stored.bytes.size) + tag.spare
  model
}

fn Model.version(self) -> u8 {
  if @drawn.id3?.is_2_4 == true { 4 } else { 3 }
}

fn Model.has_chunk_for(self, name: Name) -> Bool {
  match name {
    :description => @drawn.bext is not none
    :cart_title | :cart_artist => @drawn.cart is not none
    :id3_title | :id3_artist | :id3_album => @drawn.id3 is not none
    :title | :artist | :album => true
  }
}

pub fn Model.shown(self, name: Name) -> Text {
  list = if name.frame_id.is_empty() { @stored } else { @frames }
  list.first_where(stored => stored.name == name)?.shown else ""
}

pub fn Model.namesakes(self, tag: Name) -> List<Name> {
  description = @shown(:description)
  is_title = description != ""
    and [Name.title, :cart_title, :id3_title].any(title => @shown(title) == description)
  Name.all.filter(name => {
    name != tag
      and name.tag == tag.label
      and @has_chunk_for(name)
      and (name != :description or is_title)
  })
}

// Returns false if the edit is refused.
pub fn Model.set(edit self, name: Name, wording: Wording) -> Bool {
  text = wording.text()
  if not @has_chunk_for(name) { return text == "" }
  if text != "" and text == @shown(name) { return true }
  if wording == :as_shown { return false }
  if (name == :description and text.size > 256)
      or (name is :cart_title | :cart_artist and text.size > 64) {
    return false
  }

  var new = Stored { name, shown: wording.shown(), bytes: copy text.bytes }
  if name.frame_id != "" and text != "" {
    new.bytes = frame(@version(), name.frame_id, wording.body(@version()))
  }

  edit list = if name.frame_id.is_empty() { @stored } else { @frames }
  if text != "" and not list.any(stored => stored.name == name) { list.push(new) }
  for edit stored in list {
    if stored.name == name {
      stored = replace(edit new, Stored { name, shown: "", bytes: [] })
    }
  }

  true
}

// A frame that was removed keeps its place only until the batch ends.
pub fn Model.end_batch(edit self) {
  @frames.retain(stored => not stored.bytes.is_empty())
  @tag_size = max(@tag_size, @frames.sum(stored => stored.bytes.size))
}

fn Model.bytes_of(self, name: Name) -> List<u8> {
  (@stored.first_where(stored => stored.name == name) else panic("no such field")).bytes
}

pub fn Model.chunks(self) -> List<List<u8>> {
  var chunks = List<List<u8>>()
  if @drawn.bext is not none { chunks.push(bext(@bytes_of(:description))) }
  if @drawn.cart is not none {
    chunks.push(cart(@bytes_of(:cart_title), @bytes_of(:cart_artist)))
  }

  if @drawn.id3 is some(tag) {
    spare = @tag_size - @frames.sum(stored => stored.bytes.size)
    payload = id3_tag(@version(), @frames.map(stored => stored.bytes), spare) + noise(tag.behind)
    chunks.push(chunk(if tag.behind < 12 { "id3 " } else { "ID3 " }, payload))
  }

  chunks
}

const hosts: List<Text> = ["bext", "cart", "id3 ", "ID3 "]

// The sketch's recording, with the model's chunks in place of any of theirs.
pub fn Model.file(self, take sketch: Sketch) -> List<u8> {
  sketch.front.retain(extra => not extra.is_movable_among(hosts))
  sketch.back.retain(extra => not extra.is_movable_among(hosts))
  chunks = @chunks()
  sketch.file(inserted: List.filled_by(chunks.size, i => (@drawn.places[i], chunks[i])))
}

pub fn is_id3(seen: Seen) -> Bool { seen.name == "id3 " or seen.name == "ID3 " }

// The file has just the model's chunks. All else survives, and only an ID3 chunk that has grown
// leaves its order.
pub fn Model.expect_chunks(self, before: [Seen], after: [Seen], may_move_sound: Bool) {
  found = after.filter(seen => hosts.has(seen.name)).map(seen => seen.bytes)
  expect found.sorted() == @chunks().sorted()

  has_grown = after.first_where(is_id3)?.bytes.size != before.first_where(is_id3)?.bytes.size
  drawn.expect_others_survive(emptied(before, has_grown), emptied(after, has_grown), may_move_sound)
}

// Leaves only the places of the model's chunks to compare, and makes filler of one that may go
// anywhere.
fn emptied(chunks: [Seen], drops_id3: Bool) -> List<Seen> {
  chunks
    .map(seen => if drops_id3 and is_id3(seen) { Seen { ..seen, name: "FLLR" } } else { seen })
    .map(seen => if hosts.has(seen.name) {
      Seen { ..seen, bytes: chunk(seen.name, []) }
    } else {
      seen
    })
}
