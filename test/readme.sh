#!/bin/sh
# Runs README.md's examples with the built program, $PROGRAM, and compares what they print.
set -eu
top=$(cd "$(dirname "$0")/.." && pwd)

mkdir tmp example
cp "$top"/example/* example
ln -s "$PROGRAM" tmp/main
python3 - "$top/README.md" <<'PYTHON'
import re
import subprocess
import sys
import textwrap

examples = re.findall(r"((?:^    .*\n)+)\nThat prints:\n\n((?:^    .*\n|^\n(?=    ))+)", open(sys.argv[1]).read(), re.M)
assert len(examples) == 5, len(examples)
for commands, shown in examples:
    commands = textwrap.dedent(commands).replace("stet build\n", "")
    printed = subprocess.run(["sh", "-ec", commands], check=True, stdout=subprocess.PIPE, text=True).stdout
    assert printed == textwrap.dedent(shown), (commands, printed)
PYTHON
