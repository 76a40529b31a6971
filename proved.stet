// Laws that involve both packing and reading.

import ./record { Arg }

// Whatever is packed comes back with its format's number, and with each number unchanged. A string
// comes back as its start and a count of the rest, and whole if the record wasn't too big. The
// cap is then the largest there is, 4 GiB less a byte.
pub fn comes_back(take buffer: List<u8>, format_number: u32, args: [Arg]) -> ProofOnly<Bool> {
  claim result

  size = record.pack(edit buffer, format_number, args) catch _ {
    return proof_only(buffer.size < 8 + 9 * args.size)
  }

  unpacked = record.unpack(buffer[..size]) else return proof_only(false)
  spec cap = buffer.load_le32(4)
  spec fits = 8 + 9 * args.size + args.sum(arg => arg.string_size()) <= buffer.size
  proof_only(
    unpacked.format_number == format_number
      and record.are_kept(unpacked.values, args, cap)
      and (not fits or cap == 0xffff_ffff)
  )
}
