// The CRC-64 that xz uses. Stet's own takes 5 KB of stack, which a crash handler may not have.

must not panic

import crc
import ./tables { tabulate }

const steps: [u64; 256] = tabulate(u64(0), byte => eight_shifts(u64.wrap(byte)))

claim every byte in 0..256 { steps[byte] == crc.crc64_shifts(u64(byte), 8) }

fn eight_shifts(start: u64) -> u64 {
  var register = start
  for _ in 0..8 {
    register = (register >> 1) ^ (if register & 1 == 1 { 0xc96c_5795_d787_0f42 } else { 0 })
  }

  register
}

// `sum` is the checksum of the bytes before these, or 0 if there are none.
pub fn add(sum: u64, bytes: [u8]) -> u64 {
  claim result == crc.crc64_of(sum, bytes)

  var register = ~sum
  for done, byte in bytes {
    invariant register == crc.crc64_register(~sum, bytes[..done])

    proof low_byte_is_enough(register, byte)
    register = steps[u8.wrap(register) ^ byte] ^ (register >> 8)
  }

  ~register
}

// Returns the checksum that a trace's pieces use, so that a long piece can be checked without
// holding all of it. `sum` is the checksum of the bytes before these, or 0 if there are none. It
// takes about 5 KB of stack.
export fn add_to_checksum(sum: u64, bytes: [u8]) -> u64 {
  claim result == crc.crc64_of(sum, bytes)
  claim never panics
  claim terminates

  crc.crc64(sum, bytes)
}

proof fn low_byte_is_enough(register: u64, byte: u8) {
  claim crc.crc64_shifts(register ^ u64(byte), 8)
    == crc.crc64_shifts(u64(u8.wrap(register) ^ byte), 8) ^ (register >> 8) by bits
}

pub proof fn joins(first: [u8], second: [u8]) {
  claim crc.crc64_of(crc.crc64_of(0, first), second) == crc.crc64_of(0, first + second)

  if second.size > 0 { joins(first, second[..second.size - 1]) }
}
