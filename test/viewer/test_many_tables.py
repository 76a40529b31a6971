"""A trace has many tables, and the system gives no random bytes."""
import subprocess
import unittest
from pathlib import Path

from traces import Table


class ManyTables(unittest.TestCase):
    def test_each_build_is_printed_within_ten_seconds(self):
        for count in 9, 100_000:
            tables = [Table(b"build %d" % i) for i in range(count)]
            Path("builds").write_bytes(b"".join(table.piece + table.entry(i) for i, table in enumerate(tables)))
            out = subprocess.check_output(["./view", "builds"], timeout=10)
            self.assertTrue(out == b"".join(b"%d\tbuild %d\n" % (i, i) for i in range(count)))
