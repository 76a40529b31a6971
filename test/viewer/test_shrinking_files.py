"""The viewer's file shrinks while it's read."""
import os
import subprocess
import unittest
from pathlib import Path

from traces import ticks


class ShrinkingFiles(unittest.TestCase):
    def check_cut(self, trace, lines, size):
        """Cuts the trace to this size once its first line is out, and the viewer is about to fill its pipe."""
        Path("shrinking").write_bytes(trace)
        with subprocess.Popen(["./view", "shrinking"], stdout=subprocess.PIPE, stderr=subprocess.PIPE) as viewer:
            out = viewer.stdout.readline()
            os.truncate("shrinking", size)
            out += viewer.stdout.read()
            message = viewer.stderr.read()

        self.assertTrue(out.endswith(b"\n") and lines.startswith(out), out[-100:])
        if out == lines and viewer.returncode == 0:
            self.assertEqual(message, b"")
        else:
            self.assertEqual(viewer.returncode, 2)
            self.assertRegex(message, rb"\Aview: can't read .*\n\Z")

    def test_a_file_that_is_emptied_or_cut_ends_on_a_whole_line(self):
        for size in 0, 3_000_001:
            with self.subTest(size=size):
                self.check_cut(*ticks(), size)
