// The plainest way to keep a line within a limit. It lists all that mustn't be split, and then
// tries each size in turn.

import ../deferlog { Format }
import ../listing
import ../record { Unpacked, Value }
import ../rendered { Rendered }
import ./field
import ./sentence
import ./template { Style, Template }

// Where something begins and ends in a text.
type Span = (Int, Int)

// `whole` is a record's line under `formats`, with no limit.
pub fn text_within(whole: Rendered, formats: [Format], limit: Int) -> List<u8> {
  if whole.text.size <= limit { return whole.text }

  values = whole.values.map(named => named.value)
  spans = characters(whole.text)
    + if whole.outcome is :sentence and whole.format_number is some(number) {
      in_sentence(template.parse(formats[number].text), values)
    } else {
      in_listing(whole.text, values)
    }

  var kept = limit - "[...line cut]".size
  while spans.any(span => span.0 < kept < span.1) { kept -= 1 }
  concat([whole.text[..kept], "[...line cut]"])
}

fn characters(text: [u8]) -> List<Span> {
  var spans = List<Span>()
  for start in 0..text.size {
    for end in start + 2..=min(start + 4, text.size) {
      if text[start..end].utf8() is some(part) and part.char_count() == 1 {
        spans.push((start, end))
      }
    }
  }

  spans
}

// A field is what its argument adds to the sentence of those before it.
fn in_sentence(form: Template, values: [Value]) -> List<Span> {
  var spans = List<Span>(), done = 0
  for index, slot in form.slots {
    text =
      sentence.write(Template { slots: form.slots[..index + 1], after: [] }, values[..index + 1])
    start = done + slot.before.size
    solid: List<u8> = match values[index] {
      :string(kept) => mark_of(kept.cut)
      :null_string => []
      else => copy text[start..].trim()
    }

    offset = start + (text[start..].find_bytes(solid) else panic("it's in the field"))
    spans.push((offset, offset + solid.size))
    done = text.size
  }

  spans
}

fn in_listing(text: [u8], values: [Value]) -> List<Span> {
  List.filled_by(values.size, index => {
    end = text.size - listed_size(values) + listed_size(values[..index + 1])
    size = match values[index] {
      :signed(n) => "{n}".size
      :unsigned(n) => "{n}".size
      :pointer(address) => "0x{address.hex(1)}".size
      :float_bits(bits) => {
        number = field.float(bits, 'g', Style { precision: 17 })
        number.sign.size + number.body.size
      }
      :string(kept) => mark_of(kept.cut).size
      :null_string => 0
    }

    (end - size, end)
  })
}

fn listed_size(values: [Value]) -> Int {
  listing.of_values(Unpacked { format_number: 0, values }, "").size
}

fn mark_of(cut: u64) -> List<u8> {
  if cut == 0 { [] } else { field.cut_mark(cut).bytes }
}
