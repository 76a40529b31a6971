"""The viewer reads a file in parts, which mustn't show in its output or take much memory."""
import os
import random
import re
import subprocess
import unittest
from pathlib import Path

from traces import Table, piece, ticks


def damage_line(size, offset):
    return b"-\t<damaged trace: %d %s at offset %d>\n" % (size, b"byte" if size == 1 else b"bytes", offset)


def right_output(trace, lines_of_pieces):
    """Any bytes that aren't one of the saved pieces are damage."""
    out, end = b"", 0
    for found in re.finditer(b"|".join(map(re.escape, lines_of_pieces)) + rb"|\Z", trace):
        if found.start() > end:
            out += damage_line(found.start() - end, end)
        out += lines_of_pieces.get(found[0], b"")
        end = found.end()
    return out


def draw_damage(draw, saved):
    at, size = draw.randrange(len(saved)), draw.randrange(300)
    return draw.choice([
        saved[:at],
        saved[at:],
        saved[:at] + bytes([saved[at] ^ 1 << draw.randrange(8)]) + saved[at + 1 :],
        saved[:at] + bytes(size) + saved[at:],
        bytes([draw.choice([0, 0xFC, 0xFD])]) * size,
        draw.randbytes(size),
        piece(b"X", bytes(size)),
    ])


def peak_memory(process):
    return 1024 * int(re.search(r"VmHWM:\s*(\d+) kB", Path(f"/proc/{process.pid}/status").read_text())[1])


class Parts(unittest.TestCase):
    def test_any_damaged_trace_prints_the_same_in_parts_as_whole(self):
        for seed in range(200):
            draw = random.Random(seed)
            start = b"." * draw.randrange(100)
            table = Table(start + b"%s")
            lines_of_pieces = {table.piece: b""}
            for stamp in range(5):
                word = b"x" * draw.randrange(draw.choice([30, 300]))
                lines_of_pieces[table.entry(stamp, word)] = b"%d\t%s%s\n" % (stamp, start, word)

            chosen = draw.choices(list(lines_of_pieces), k=draw.randrange(30))
            trace = table.piece + b"".join(draw_damage(draw, each) if draw.random() < 0.4 else each for each in chosen)
            Path("damaged").write_bytes(trace)
            right = right_output(trace, lines_of_pieces)
            for command, piped in (["./view_by_64", "damaged"], b""), (["./view", "/dev/stdin"], trace):
                run = subprocess.run(command, input=piped, capture_output=True)
                self.assertEqual((run.stdout, run.stderr, run.returncode), (right, b"", int(b"-\t" in right)), seed)

    def test_an_entry_may_be_longer_than_a_window(self):
        table, word = Table(b"%s"), b"long" * 600_000
        Path("long").write_bytes(table.piece + table.entry(1, word) + table.entry(2, b"short"))
        self.assertTrue(subprocess.check_output(["./view", "long"]) == b"1\t" + word + b"\n2\tshort\n")

    def test_a_gigabyte_of_entries_takes_little_memory(self):
        trace, lines = ticks()
        self.addCleanup(os.remove, "large")
        with open("large", "wb") as file:
            file.writelines([trace] + [trace[trace.index(b"\xfcE") :]] * 179)

        with subprocess.Popen(["./view", "large"], stdout=subprocess.PIPE) as viewer:
            for _ in range(179):
                self.assertTrue(viewer.stdout.read(len(lines)) == lines)
            self.assertLess(peak_memory(viewer), 100_000_000)
            self.assertTrue(viewer.stdout.read() == lines)
        self.assertEqual(viewer.returncode, 0)

    def test_a_gigabyte_of_zeros_inside_an_entry_takes_little_memory(self):
        (trace, lines), entry = ticks(), Table(b"lost").entry(0)
        for rest in entry[20:], b"":
            with open("holed", "wb") as file:
                file.write(entry[:20])
                file.seek(10**9)
                file.write(rest + trace)

            with subprocess.Popen(["./view", "holed"], stdout=subprocess.PIPE) as viewer:
                self.assertEqual(viewer.stdout.readline(), damage_line(10**9 + len(rest), 0))
                self.assertLess(peak_memory(viewer), 100_000_000)
                self.assertTrue(viewer.stdout.read() == lines)
            self.assertEqual(viewer.returncode, 1)
