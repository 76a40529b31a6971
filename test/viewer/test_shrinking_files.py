"""The viewer's file shrinks while it's read."""
import os
import random
import subprocess
import unittest
from pathlib import Path

from traces import Table, ticks


class ShrinkingFiles(unittest.TestCase):
    def check_cut(self, trace, lines, size):
        """Cuts the trace to this size once its first line is out, and the viewer is about to fill its pipe."""
        Path("shrinking").write_bytes(trace)
        with subprocess.Popen(["./view", "shrinking"], stdout=subprocess.PIPE, stderr=subprocess.PIPE) as viewer:
            out = viewer.stdout.readline()
            os.truncate("shrinking", size)
            out += viewer.stdout.read()
            message = viewer.stderr.read()

        self.assertTrue(out.endswith(b"\n") and lines.startswith(out), out[-100:])
        if out == lines and viewer.returncode == 0:
            self.assertEqual(message, b"")
        else:
            self.assertEqual(viewer.returncode, 2)
            self.assertRegex(message, rb"\Aview: can't read .*\n\Z")

    def test_a_file_that_is_emptied_or_cut_ends_on_a_whole_line(self):
        for size in 0, 3_000_001:
            with self.subTest(size=size):
                self.check_cut(*ticks(), size)

    def test_a_file_that_only_claims_another_size_has_not_shrunk(self):
        for path in filter(Path.exists, map(Path, ["/proc/version", "/sys/devices/system/cpu/possible"])):
            run = subprocess.run(["./view", path], capture_output=True)
            line = b"-\t<damaged trace: %d bytes at offset 0>\n" % len(path.read_bytes())
            self.assertEqual((run.stdout, run.stderr, run.returncode), (line, b"", 1))

    def test_a_cut_anywhere_gives_the_first_lines_whole_and_no_damage(self):
        table = Table(b"%s, %*llu")
        for seed in range(8):
            # A line may be longer than any buffer. Each trace has about 4 MB, and a few kinds of entry.
            draw, kinds = random.Random(seed), []
            for stamp in range(4):
                word, width = b"x" * draw.randrange(draw.choice([100, 200_000])), draw.randrange(300)
                kinds.append((table.entry(stamp, word, width, 7), b"%d\t%s, %*d\n" % (stamp, word, width, 7)))
            entries = draw.choices(kinds, k=16_000_000 // sum(len(entry) for entry, _ in kinds))
            trace = table.piece + b"".join(entry for entry, _ in entries)
            lines = b"".join(line for _, line in entries)

            page, before_last_entry = draw.randrange(len(trace) // 4096) * 4096, len(trace) - len(entries[-1][0])
            for size in 0, draw.randrange(len(trace)), page, before_last_entry, len(trace) - 1:
                with self.subTest(seed=seed, size=size):
                    self.check_cut(trace, lines, size)
