"""The viewer's file is written over while it's read."""
import re
import subprocess
import unittest

DAMAGE = rb"-\t<damaged trace: [1-9]\d* bytes? at offset \d+>"


class OverwrittenFiles(unittest.TestCase):
    def test_a_ring_shows_only_its_entries_and_damage(self):
        good_line = re.compile(rb"(\d+)\ttick \1, again \1|" + DAMAGE)
        with subprocess.Popen(["./record_ring", "ring"], stdout=subprocess.PIPE) as recorder:
            try:
                recorder.stdout.read()
                for _ in range(2000):
                    run = subprocess.run(["./view", "ring"], capture_output=True)
                    *lines, rest = run.stdout.split(b"\n")
                    self.assertEqual([line for line in lines if not good_line.fullmatch(line)], [])
                    has_damage = b"-\t" in run.stdout
                    self.assertEqual((rest, run.stderr, run.returncode), (b"", b"", int(has_damage)))
                    self.assertTrue(has_damage or len(lines) == 1000)
                self.assertIsNone(recorder.poll())
            finally:
                recorder.kill()
