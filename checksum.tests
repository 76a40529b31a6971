// This is the check value that the catalogs give for CRC-64/XZ.
expect add(0, "123456789") == 0x995d_c9bb_df19_39fa
expect add_to_checksum(add_to_checksum(0, "1234"), "56789") == 0x995d_c9bb_df19_39fa

test "it's Stet's own CRC-64, however the bytes are split" (first: List<u8>, second: List<u8>) {
  expect add(add(0, first), second) == crc.crc64(0, first + second)
}
