// Reads edits, which are written NAME=VALUE. An empty value removes the label.
import ./entries { Id }
import ./fields { Field }
import ./names
import ./timecode { Time }

pub type Edit = label(LabelEdit) | drop(chunk_name: Text)

// A value of none removes the label.
pub type LabelEdit =
  | tag(id: Id, text: Text?)
  | cue(number: u32, time: Time?)
  | cue_label(number: u32, text: Text?)
  | remove_cues
  | field(field: Field, text: Text?)

// The name of what's edited, as `show` prints it.
pub fn LabelEdit.label_name(self) -> Text {
  match self {
    :tag(id, _) => names.of_tag(id)
    :cue(number, _) => "cue.{number}"
    :cue_label(number, _) => "cue.{number}.label"
    :remove_cues => "cues"
    :field(field, _) => field.label
  }
}

pub table Mistake | message: Str {
  no_value        | "expected NAME=VALUE"
  unknown_name    | "expected a tag such as title or INAM, or cue.N, cue.N.label or cues, or a label such as cart.title, or drop"
  bad_time        | "expected a time such as 90, 1:30 or 0:01:30.250"
  zero_byte       | "a label can't hold a zero byte"
  cues_with_value | "cues= removes every cue, and takes no value"
  no_chunk_name   | "expected the name of a chunk to drop, as in drop=levl"
}

pub data BadEdit { line: Text, mistake: Mistake }

pub BadEdit is Shown {
  fn text(self) -> Text { "'{@line}': {@mistake.message}" }
}

pub fn parse(line: Str) -> Edit {
  parse_assignment(line) catch mistake { fail BadEdit { line, mistake } }
}

// Reads an edit from each line, apart from blank ones and those that begin with #.
pub fn parse_batch(text: Str) -> List<Edit> {
  lines = text.trim_prefix("\u{feff}").lines()
  lines.filter(line => not line.is_blank() and not line.starts_with("#")).map(line => parse(line))
}

fn parse_assignment(line: Str) -> Edit fails Mistake {
  (name, some(value)) = line.cut('=') else fail :no_value
  if value.bytes.has(0) { fail :zero_byte }
  if name == "drop" {
    :drop(parse_chunk_name(value))
  } else {
    :label(parse_label_edit(name, value))
  }
}

fn parse_label_edit(name: Str, value: Str) -> LabelEdit fails Mistake {
  text: Text? = if value.is_empty() { none } else { value }
  if Field.all.first_where(field => field.label == name) is some(field) {
    return :field(field, text)
  }

  match name.split('.').list()[..] {
    ["cues"] => if text is none { :remove_cues } else { fail :cues_with_value }
    ["cue", number] if text is none => :cue(parse_cue_number(number), none)
    ["cue", number] => :cue(parse_cue_number(number), timecode.parse(value) else fail :bad_time)
    ["cue", number, "label"] => :cue_label(parse_cue_number(number), text)
    else => :tag(names.tag_id(name) else fail :unknown_name, text)
  }
}

fn parse_chunk_name(value: Str) -> Text fails Mistake {
  name = value.trim_end_chars(" ")
  if name.is_empty() { fail :no_chunk_name }
  name
}

fn parse_cue_number(digits: Str) -> u32 fails Mistake {
  u32.of(digits.to_u64() else fail :unknown_name) else fail :unknown_name
}
