// The table and the records that the tests of limits share.

import ./deferlog { Format }
import ./helpers { format, packed }

pub const watchdog = "the watchdog has expired, so the drive was stopped and the brake was applied"
pub const long_path = "/var/lib/conveyor/calibration/left/encoder-offsets.table"

pub fn formats() -> List<Format> {
  [format(watchdog), format("axis %d: cannot open %s", "axis, path")]
}

pub fn cannot_open(path: Str) -> List<u8> { packed(256, 1, [:signed(7), :string(path)]) }
