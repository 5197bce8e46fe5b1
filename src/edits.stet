// Reads edits, which are written NAME=VALUE. An empty value removes the label.
import ./entries { Id }
import ./fields { Field }
import ./names
import ./timecode { Time }

pub type Edit =
  | tag(id: Id, text: Text?)
  | cue(number: u32, time: Time?)
  | cue_label(number: u32, text: Text?)
  | remove_cues
  | field(field: Field, text: Text?)
  | drop(chunk_name: Text)

pub table Mistake | message: Str {
  no_value        | "expected NAME=VALUE"
  unknown_name    | "expected a tag such as title or INAM, or cue.N, cue.N.label or cues, or a label such as cart.title, or drop"
  bad_time        | "expected a time such as 90, 1:30 or 0:01:30.250"
  zero_byte       | "a label can't hold a zero byte"
  cues_with_value | "cues= removes every cue, and takes no value"
  no_chunk_name   | "expected the name of a chunk to drop, as in drop=levl"
}

pub data BadEdit { line: Text, mistake: Mistake }

pub BadEdit is Shown {
  fn text(self) -> Text { "'{@line}': {@mistake.message}" }
}

pub fn parse(line: Str) -> Edit {
  parse_assignment(line) catch mistake { fail BadEdit { line, mistake } }
}

// Reads an edit from each line, apart from blank ones and those that begin with #.
pub fn parse_batch(text: Str) -> List<Edit> {
  lines = text.trim_prefix("\u{feff}").lines()
  lines.filter(line => not line.is_blank() and not line.starts_with("#")).map(line => parse(line))
}

fn parse_assignment(line: Str) -> Edit fails Mistake {
  (name, some(value)) = line.cut('=') else fail :no_value
  if value.bytes.has(0) { fail :zero_byte }
  text: Text? = if value.is_empty() { none } else { value }
  if Field.all.first_where(field => field.label == name) is some(field) {
    return :field(field, text)
  }

  match name.split('.').list()[..] {
    ["cues"] => if text is none { :remove_cues } else { fail :cues_with_value }
    ["drop"] => :drop(parse_chunk_name(value))
    ["cue", number] if text is none => :cue(parse_cue_number(number), none)
    ["cue", number] => :cue(parse_cue_number(number), timecode.parse(value) else fail :bad_time)
    ["cue", number, "label"] => :cue_label(parse_cue_number(number), text)
    else => :tag(names.tag_id(name) else fail :unknown_name, text)
  }
}

fn parse_chunk_name(value: Str) -> Text fails Mistake {
  name = value.trim_end_chars(" ")
  if name.is_empty() { fail :no_chunk_name }
  name
}

fn parse_cue_number(digits: Str) -> u32 fails Mistake {
  u32.of(digits.to_u64() else fail :unknown_name) else fail :unknown_name
}
