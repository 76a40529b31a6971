drive 0xfffffffffffffffe started
  serial=18446744073709551614
axis x  at   -0.500 mm
  axis="x" mm=-0.5
axis x  at  +12.125 mm
  axis="x" mm=12.125
can't load /var/lib/recipes/maple/amb[...16 bytes cut]: no such file
  path="/var/lib/recipes/maple/amb"... reason="no such file"
<raw record, format 3: argument 2 has the wrong type> signed 2, float 104.5
  arg1=2 arg2=104.5
