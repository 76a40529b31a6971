// The bytes of one piece of a trace, whatever its body means.
//
//     start marker  1 byte
//     kind          1 byte
//     body          any number of bytes, in blocks of 100, each byte with its block's key added
//     keys          1 byte for each block
//     checksum      10 bytes of 7 bits, the lowest first. It covers all that comes before it
//     end marker    1 byte
//
// The keys keep the markers out of the body. So a reader can find the next piece from anywhere, and
// no piece is inside another. No key is 0, so a piece that was logged as a string isn't there even
// if damage puts its markers back.

must not panic

import ./checksum
import ./rules/pieces

const start_marker = 0xfc
const end_marker = 0xfd
const block_size = 100
const checksum_size = 10

pub const body_start = 2

// What a piece takes, apart from its body and its keys.
const frame_size = body_start + checksum_size + 1

pub type Kind = u8 where it < start_marker

pub data Piece { kind: u8, body: List<u8> }

inline fn is_marker(byte: u8) -> Bool { byte is piece.start_marker | piece.end_marker }

pub inline fn size_for(body_size: Size) -> Int {
  frame_size + body_size + body_size.ceil_div(block_size)
}

// Makes a piece of `out`, which has its plain body at `body_start`.
pub fn seal(edit out: [u8], kind: Kind, body_size: Size) {
  proved require out.size == pieces.size_for(body_size)

  claim pieces.is_piece_of(out, kind, (old out)[2..2 + body_size])

  keys_start = body_start + body_size
  sum_start = out.size - checksum_size - 1
  add_keys(edit out[body_start..keys_start], edit out[keys_start..sum_start])
  out[0] = start_marker
  out[1] = kind
  out[sum_start..].copy_from(ending(checksum.add(0, out[..sum_start])))
}

fn add_keys(edit body: [u8], edit keys: [u8]) {
  proved require keys.size == (body.size + 99) / 100

  claim every i in 0..body.size {
    body[i] == (old body)[i] +% keys[i / 100] and not is_marker(body[i])
  }

  claim every key in keys { 0 < key < start_marker }

  for number in 0..keys.size {
    from = block_size * number
    keys[number] = add_key(edit body[from..min(from + block_size, body.size)])
  }
}

// Adds the smallest even key above 0 that makes no marker of any byte, and returns it.
fn add_key(edit block: [u8]) -> u8 {
  proved require block.size <= block_size

  claim 0 < result < start_marker
  claim every i in 0..block.size {
    block[i] == (old block)[i] +% result and not is_marker(block[i])
  }

  // The markers differ only in their last bit, so each byte rules out just one even key.
  var is_ruled_out = [false; 128]
  for done, byte in block {
    invariant is_ruled_out.count(each => each) <= done
    invariant every i in 0..done { is_ruled_out[half_of_bad_key(block[i])] }

    is_ruled_out[half_of_bad_key(byte)] = true
  }

  var half = 1
  while is_ruled_out[half] {
    invariant 1 <= half <= block_size + 1 and is_ruled_out[..half].count(each => each) >= half - 1

    half += 1
  }

  key = u8(2 * half)
  for edit byte in block { byte = byte +% key }
  key
}

inline fn half_of_bad_key(byte: u8) -> u8 { (u8(end_marker) -% byte) / 2 }

// The checksum and the end marker.
fn ending(sum: u64) -> [u8; checksum_size + 1] {
  claim every i in 0..10 { result[i] == (sum >> (7 * i)) & 0x7f and result[i] < 0x80 }
  claim result[10] == end_marker

  var bytes = [u8(end_marker); checksum_size + 1]
  for i in 0..checksum_size { bytes[i] = u8((sum >> (7 * i)) & 0x7f) }
  bytes
}

// Returns the intact piece that `bytes` begins with, and its size. It looks no further than the
// next marker, so trying it at every offset of a trace takes linear time.
pub fn first(bytes: [u8]) -> (Piece, Size)? {
  claim if result is some((found, size)) {
    size <= bytes.size and pieces.is_piece_of(bytes[..size], found.kind, found.body)
  }

  claim every size in 0..=bytes.size {
    if pieces.is_piece(bytes[..size]) { result is some((_, found)) and found == size }
  }

  if bytes.size < frame_size or bytes[0] != start_marker { return none }

  size = 2 + try bytes[1..].find_where(byte => is_marker(byte))
  if size < frame_size { return none }

  body_size = size - frame_size - (size - frame_size).ceil_div(block_size + 1)
  sum_start = size - checksum_size - 1
  if size_for(body_size) != size { return none }
  if bytes[sum_start..size] != ending(checksum.add(0, bytes[..sum_start])) { return none }

  keys = bytes[body_start + body_size..sum_start]
  body = List.filled_by(body_size, i => bytes[body_start + i] -% keys[i / block_size])
  (Piece { kind: bytes[1], body }, size)
}
