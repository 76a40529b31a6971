import ./helpers { sealed }

fn expect_comes_back(kind: Kind, body: [u8], after: [u8]) {
  bytes = sealed(kind, body)
  expect bytes.count(byte => is_marker(byte)) == 2
  expect first(bytes + after) == (Piece { kind, body }, bytes.size)
}

test "a body comes back, whatever follows its piece" (kind: Kind, body: List<u8>, after: List<u8>) {
  expect_comes_back(kind, body, after)
}

test "a body of any size comes back, even if each of its bytes rules out another key" {
  body = List.filled_by(each(0..=305), i => u8.wrap(start_marker - 2 - 2 * (i % 100)))
  expect_comes_back('E', body, [])
  if body.size >= 100 { expect sealed('E', body)[body_start + body.size] == 202 }
}

test "a piece that has a changed byte, or lacks an end, isn't one" (body: List<u8>, change: u8) {
  bytes = sealed('E', body.first_items(250))
  for at in 0..bytes.size {
    var changed = copy bytes
    changed[at] ^= max(change, 1)
    expect first(changed) is none
    expect first(bytes[..at]) is none and first(bytes[at + 1..]) is none
  }
}

test "a piece in a body isn't there even if its markers are put back" {
  inner = sealed('E', "brake 2")
  before = each(0..=120)
  var outer = sealed('E', List.filled(before, u8('x')) + inner)
  outer[body_start + before] = start_marker
  outer[body_start + before + inner.size - 1] = end_marker
  expect first(outer[body_start + before..]) is none
}
