// Words and lemmas for field.stet's proofs.

part of field

// `after` has the first `at` bytes of `before`, and then `added`, which reaches `end`.
pub spec fn appends(before: [u8], at: Int, added: [u8], after: [u8], end: Int) -> Bool {
  0 <= at <= before.size and 0 <= end <= after.size and after[..end] == before[..at] + added
}

pub spec fn Lead.bytes(self) -> List<u8> {
  sign: List<u8> = if @sign == 0 { [] } else { [@sign] }
  prefix: List<u8> = if @prefix == 0 { [] } else { [u8.wrap(@prefix), u8(@prefix >> 8)] }
  sign + prefix
}

pub spec fn Lead.field(self, body: [u8], style: Style) -> List<u8> {
  fields.padded(@bytes(), repeated_byte('0', @zeros) + body, @takes_zeros, style)
}

// How many bytes of padding a field with a body of this size has.
spec fn Lead.fill(self, size: Int, style: Style) -> Int {
  max(style.width - @bytes().size - @zeros - size, 0)
}

// All of a field that comes before its body.
spec fn Lead.opening(self, size: Int, style: Style) -> List<u8> {
  opaque

  fill = @fill(size, style)
  match style.padding {
    :spaces_after => @bytes() + repeated_byte('0', @zeros)
    :zeros if @takes_zeros => @bytes() + repeated_byte('0', fill + @zeros)
    else => repeated_byte(' ', fill) + @bytes() + repeated_byte('0', @zeros)
  }
}

// How many spaces come after its body.
spec fn Lead.closing(self, size: Int, style: Style) -> Int {
  if style.padding == :spaces_after { @fill(size, style) } else { 0 }
}

proof fn field_in_parts(lead: Lead, body: [u8], style: Style) {
  claim lead.field(body, style)
    == lead.opening(body.size, style) + body + repeated_byte(' ', lead.closing(body.size, style))
}
