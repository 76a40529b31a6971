// When bytes are an intact piece, and what its body is. piece.stet describes the layout.

import crc

// What a piece takes, for a body of this size.
pub spec fn size_for(body_size: Int) -> Int { 13 + body_size + (body_size + 99) / 100 }

pub spec fn body_size(piece_size: Int) -> Int { piece_size - 13 - (piece_size - 13 + 100) / 101 }

pub spec fn is_piece(bytes: [u8]) -> Bool {
  is_framed(bytes) and size_for(body_size(bytes.size)) == bytes.size and has_checksum(bytes)
}

// It has a marker at each end, and none between them.
pub spec fn is_framed(bytes: [u8]) -> Bool {
  bytes.size >= 13
    and bytes[0] == 0xfc
    and bytes[bytes.size - 1] == 0xfd
    and every i in 1..bytes.size - 1 { bytes[i] is not 0xfc | 0xfd }
}

pub spec fn has_checksum(bytes: [u8]) -> Bool {
  if bytes.size < 13 { return false }
  sum = crc.crc64_of(0, bytes[..bytes.size - 11])
  every i in 0..10 { bytes[bytes.size - 11 + i] == (sum >> (7 * i)) & 0x7f }
}

pub spec fn has_body(piece: [u8], body: [u8]) -> Bool {
  piece.size == size_for(body.size)
    and every i in 0..body.size { piece[2 + i] == body[i] +% piece[2 + body.size + i / 100] }
}

pub spec fn is_piece_of(bytes: [u8], kind: u8, body: [u8]) -> Bool {
  is_piece(bytes) and bytes[1] == kind and has_body(bytes, body)
}

pub spec fn body_of(piece: [u8]) -> List<u8> {
  require size_for(body_size(piece.size)) == piece.size >= 13

  size = body_size(piece.size)
  List.filled_by(size, i => piece[2 + i] -% piece[2 + size + i / 100])
}
