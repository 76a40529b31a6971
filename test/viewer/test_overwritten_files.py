"""The viewer's file is written over while it's read."""
import contextlib
import mmap
import multiprocessing
import random
import re
import subprocess
import time
import unittest
from pathlib import Path

from traces import DAMAGE, Table


def draw_trace(draw, shapes, right_lines):
    """Draws a build's table and its entries, and adds each line that those may give to a set."""
    build = b"build %08x" % draw.getrandbits(32)
    table = Table(build + b": %s %llu")
    trace = table.piece
    for size in shapes:
        stamp, word, number = draw.getrandbits(64), draw.randbytes(size).hex().encode(), draw.getrandbits(64)
        trace += table.entry(stamp, word, number)
        right_lines.add(b"%d\t%s: %s %d" % (stamp, build, word, number))
        right_lines.add(b'%d\t<raw record, format 0: table not in trace> string "%s", unsigned %d' % (stamp, word, number))
    return trace


def write_over(path, traces, seed):
    draw, end = random.Random(seed), time.monotonic() + 60
    with open(path, "r+b") as file, mmap.mmap(file.fileno(), 0) as mapped:
        while time.monotonic() < end:
            trace = draw.choice(traces)
            start = draw.choice([0, draw.randrange(len(trace))])
            stop = draw.choice([len(trace), draw.randint(start, len(trace))])
            mapped[start:stop] = trace[start:stop]


@contextlib.contextmanager
def being_written_over(path, traces):
    """Two writers keep copying parts of the traces into the file, each to the place that it has there."""
    Path(path).write_bytes(max(traces, key=len))
    writers = [multiprocessing.Process(target=write_over, args=(path, traces, seed)) for seed in range(2)]
    try:
        for writer in writers:
            writer.start()
        yield
    finally:
        for writer in writers:
            writer.kill()
            writer.join()


class OverwrittenFiles(unittest.TestCase):
    def test_a_ring_shows_only_its_entries_and_damage(self):
        good_line = re.compile(rb"(\d+)\ttick \1, again \1|" + DAMAGE)
        with subprocess.Popen(["./record_ring", "ring"], stdout=subprocess.PIPE) as recorder:
            try:
                recorder.stdout.read()
                for _ in range(2000):
                    run = subprocess.run(["./view", "ring"], capture_output=True)
                    *lines, rest = run.stdout.split(b"\n")
                    self.assertEqual([line for line in lines if not good_line.fullmatch(line)], [])
                    has_damage = b"-\t" in run.stdout
                    self.assertEqual((rest, run.stderr, run.returncode), (b"", b"", int(has_damage)))
                    self.assertTrue(has_damage or len(lines) == 1000)
                self.assertIsNone(recorder.poll())
            finally:
                recorder.kill()

    def test_any_trace_written_over_another_shows_only_their_entries_under_their_tables(self):
        entries_seen = 0
        for seed in range(12):
            draw, right_lines = random.Random(seed), set()
            largest = draw.choice([1, 100, 5000])
            shapes = [draw.randint(0, largest) for _ in range(draw.choice([1, 5, 40]))]

            # The first three have their pieces in the same places, so a mixture can look whole.
            traces = [draw_trace(draw, each, right_lines) for each in (shapes, shapes, shapes, shapes[::-1])]
            seen = set()
            with self.subTest(seed=seed), being_written_over("mixed", traces):
                for viewer in ["./view"] * 150 + ["./view_by_64"] * 15:
                    run = subprocess.run([viewer, "mixed"], capture_output=True)
                    *lines, rest = run.stdout.split(b"\n")
                    seen.update(lines)
                    is_incomplete = b"-\t" in run.stdout or b"table not in trace" in run.stdout
                    self.assertEqual((rest, run.stderr, run.returncode), (b"", b"", int(is_incomplete)))
                self.assertEqual([line for line in seen - right_lines if not re.fullmatch(DAMAGE, line)], [])
            entries_seen += len(seen & right_lines)
        self.assertGreater(entries_seen, 0)
