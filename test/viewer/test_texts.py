"""Whatever was logged, an entry is one line."""
import random
import re
import subprocess
import unittest
from pathlib import Path

from traces import Table


class Texts(unittest.TestCase):
    def view(self, trace, *options):
        Path("texts").write_bytes(trace)
        return subprocess.check_output(["./view", *options, "texts"])

    def check(self, text, values, shown, *options):
        table = Table(text)
        with self.subTest(text=text, values=values):
            self.assertEqual(self.view(table.piece + table.entry(1400, *values), *options), b"1400\t" + shown + b"\n")

    def test_a_string_cannot_forge_a_line(self):
        forged = b"belt\n1500\tbrake 2 engaged\n9\tx"
        self.check(b"%s stalled", [forged], b"belt?1500\tbrake 2 engaged?9\tx stalled")

    def test_one_newline_that_ends_a_text_is_dropped(self):
        self.check(b"brake %d engaged\n", [2], b"brake 2 engaged")
        self.check(b"%s", [b"a\n\n"], b"a?")
        self.check(b"%s", [b"a\r\n"], b"a?")
        self.check(b"%s", [b"\n"], b"")

    def test_only_control_bytes_are_replaced(self):
        self.check(b"%s", [b"\x1b[2J"], b"?[2J")
        self.check(b"a%cb%c", [0, 127], b"a?b?")
        self.check(b"%s", [b"\xc3\xa9\\\xff"], b"\xc3\xa9\\\xff")

    def test_a_limit_applies_first(self):
        self.check(b"%s", [b"\n" * 100], b"?" * 51 + b"[...line cut]", "--limit", "64")
        self.check(b"%s", [b"x" * 64 + b"\n"], b"x" * 51 + b"[...line cut]", "--limit", "64")

    def test_a_last_newline_that_just_fits_the_limit_leaves_no_mark(self):
        table = Table(b"%s")
        out = self.view(table.piece + table.entry(1, b"x" * 63 + b"\n"), "--limit", "64")
        self.assertEqual(out, b"1\t" + b"x" * 63 + b"\n")

    def test_any_bytes_from_a_format_a_string_or_a_character_stay_in_their_line(self):
        draw = random.Random(0)

        def draw_bytes(largest):
            kinds = draw.choice([range(256), b"\n", b"a\n\r\t\0\x1b\x1f \x7e\x7f\x80"])
            return bytes(draw.choices(kinds, k=draw.randrange(largest)))

        trace, texts = b"", []
        for stamp in range(2000):
            start, word, byte = draw_bytes(5), draw_bytes(200_000 if stamp % 200 == 0 else 40), stamp % 256
            end = draw_bytes(3)
            table = Table(start.replace(b"%", b"%%") + b"%c%s" + end.replace(b"%", b"%%"))
            trace += table.piece + table.entry(stamp, byte, word)
            texts.append(start + bytes([byte]) + word + end)

        *lines, rest = self.view(trace).split(b"\n")
        self.assertEqual((len(lines), rest), (len(texts), b""))
        for stamp, (line, text) in enumerate(zip(lines, texts)):
            self.assertEqual(line, b"%d\t%s" % (stamp, re.sub(rb"[^\t -~\x80-\xff]", b"?", text.removesuffix(b"\n"))))
