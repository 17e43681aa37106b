#!/usr/bin/env python3
"""Runs the example in README.md, which has to print what that page says it does."""
import os
import re
import shutil
import subprocess
import sys
from pathlib import Path

from served import running

if not (shutil.which("curl") and shutil.which("jq")):
    Path(os.environ["SKIP_FILE"]).write_text("the example needs curl and jq")
    sys.exit()

readme = Path(__file__).parent.with_name("README.md").read_text()
example, output = re.search(r"```sh\n(.*?)```.*?```json\n(.*?)```", readme, re.DOTALL).groups()
example = example.replace("http://127.0.0.1:8080", os.environ["URL"])

with running():
    settings = {**os.environ, "no_proxy": "*"}
    printed = subprocess.check_output(["sh", "-ec", example], env=settings, text=True, timeout=60)
    assert printed == output, printed
