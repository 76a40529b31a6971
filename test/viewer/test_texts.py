"""Whatever was logged, an entry is one line."""
import subprocess
import unittest
from pathlib import Path

from traces import Table


class Texts(unittest.TestCase):
    def view(self, trace, *options):
        Path("texts").write_bytes(trace)
        return subprocess.check_output(["./view", *options, "texts"])

    def check(self, text, values, shown, *options):
        table = Table(text)
        with self.subTest(text=text, values=values):
            self.assertEqual(self.view(table.piece + table.entry(1400, *values), *options), b"1400\t" + shown + b"\n")

    def test_a_string_cannot_forge_a_line(self):
        forged = b"belt\n1500\tbrake 2 engaged\n9\tx"
        self.check(b"%s stalled", [forged], b"belt?1500\tbrake 2 engaged?9\tx stalled")

    def test_one_newline_that_ends_a_text_is_dropped(self):
        self.check(b"brake %d engaged\n", [2], b"brake 2 engaged")
        self.check(b"%s", [b"a\n\n"], b"a?")
        self.check(b"%s", [b"a\r\n"], b"a?")
        self.check(b"%s", [b"\n"], b"")

    def test_only_control_bytes_are_replaced(self):
        self.check(b"%s", [b"\x1b[2J"], b"?[2J")
        self.check(b"a%cb%c", [0, 127], b"a?b?")
        self.check(b"%s", [b"\xc3\xa9\\\xff"], b"\xc3\xa9\\\xff")

    def test_a_limit_applies_first(self):
        self.check(b"%s", [b"\n" * 100], b"?" * 51 + b"[...line cut]", "--limit", "64")
        self.check(b"%s", [b"x" * 64 + b"\n"], b"x" * 51 + b"[...line cut]", "--limit", "64")
