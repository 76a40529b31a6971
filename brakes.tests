// A brake controller's tables, and a few of its records and entries, for the tests of traces.

import ./deferlog { Format }
import ./helpers { entry_piece, float, format, packed }

pub fn brake_table(text: Str, name: Str) -> List<Format> {
  [
    format("started"),
    format(text, name),
    format("%s stalled at %+.2f mm, tick %llu", "part, mm, tick"),
  ]
}

pub fn engaged() -> List<Format> { brake_table("brake %d engaged", "axis") }
pub fn released() -> List<Format> { brake_table("brake %d released", "axis") }

pub fn started_record() -> List<u8> { packed(64, 0, []) }
pub fn brake_record() -> List<u8> { packed(64, 1, [:signed(2)]) }

pub fn stalled_record(buffer_size: Size, part: [u8]) -> List<u8> {
  packed(buffer_size, 2, [:string(part), float(12.5), :unsigned(u64.max_value())])
}

pub fn started() -> List<u8> { entry_piece(engaged(), started_record(), 0) }
pub fn brake() -> List<u8> { entry_piece(engaged(), brake_record(), 1500) }

pub fn stalled() -> List<u8> {
  entry_piece(engaged(), stalled_record(44, "left conveyor belt"), u64.max_value())
}

// The pieces of `engaged()` and of `brake()`, as a separate program worked them out from the
// layout. Later versions have to read these, so never change them.
pub const first_table_hex =
  "fc54090202020202020202020202020202027576637476676612020202020202020602020202020202647463"
    + "6d672227662267706963696766637a6b75230202020202020210020202020202022775227576636e6e676622"
    + "637622272d303468226f6f2e22766b656d22276e6e77726374762e226f6f2e22766b656d0202032e2c21443a"
    + "3d470e00fd"

pub const first_entry_hex =
  "fc452f7bae23e27d29edde070202020202020302020201010101030402020202020202022a1e40342b3c354c3000fd"
