#!/usr/bin/env python3
# Runs the built program against a real file server, on the sample and on a very large shawl.
import functools
import http.server
import json
import os
import pathlib
import shutil
import subprocess
import threading

project = pathlib.Path(__file__).resolve().parent.parent
shutil.copytree(project / "sample", "site")


class QuietHandler(http.server.SimpleHTTPRequestHandler):
    def log_message(self, *_):
        pass


handler = functools.partial(QuietHandler, directory="site")
server = http.server.ThreadingHTTPServer(("127.0.0.1", int(os.environ["PORT"])), handler)
threading.Thread(target=server.serve_forever, daemon=True).start()
url = f"http://127.0.0.1:{server.server_port}"
settings = {**os.environ, "LACE_PATTERNS_URL": f"{url}/guild", "LACE_ERRATA_URL": f"{url}/errata"}


def lace(arguments, exit_code):
    command = [os.environ["PROGRAM"], *arguments.split()]
    run = subprocess.run(command, env=settings, capture_output=True, encoding="utf-8", timeout=60)
    assert run.returncode == exit_code, (arguments, run.returncode, run.stderr)
    return run.stdout


def change(path, edit):
    file = pathlib.Path("site", path)
    value = json.loads(file.read_text())
    edit(value)
    file.write_text(json.dumps(value))


# README.md shows the whole output for this one.
swatch = lace("lily 1998 swatch", 1)
assert f"```text\n{swatch}```" in (project / "README.md").read_text(encoding="utf-8"), swatch
assert lace("lily 2011 full", 0).endswith("Every row adds up.\n")
assert lace("lily 1850 full", 2) == ""
assert lace("../symbols 2011 full", 2) == ""

# The center has 2,000 rows, each with its own correction, and is worked 50 times.
rows = 2000
fix = {"author": "Mari", "status": "approved", "edition": "2011", "original": "k2", "replacement": "k2tog"}
fixes = [{**fix, "id": f"E{row}", "row": row} for row in range(1, rows + 1)]
change("errata/corrections/buds.json", lambda corrections: corrections.extend(fixes))
change("guild/motifs/buds/2011.json", lambda motif: motif.update(rows=["k, *yo, k2*"] * rows))
change("guild/patterns/lily/2011.json", lambda pattern: pattern["sizes"]["full"]["center"].update(passes=50))
assert lace("lily 2011 full", 0).count("corrected: k, *yo, k2tog* x70  [141 → 141]") == rows * 50
assert lace("--expand lily 2011 full", 0).count("corrected: k" + ", yo, k2tog" * 70 + " ") == rows * 50
