#!/usr/bin/env python3
"""Stops the built program, $PROGRAM, while it's minutes behind with the keys that were typed."""
import glob
import json
import os
import signal
import subprocess
import time

from designer import Designer, saved_after


def check_rescue(stop, waiting_keys):
    designer = Designer(stderr=subprocess.PIPE)
    designer.press(b"x")
    designer.wait_for(b"Deleted")
    designer.press(waiting_keys)
    time.sleep(0.2)
    designer.process.send_signal(stop)
    assert designer.finish() == -stop

    [path] = glob.glob("unsaved-receipts/*") or [None]
    assert path, f"the changes were lost at {stop.name}, behind {waiting_keys[:4]}"

    # On a busy machine, the runtime first remarks on any key that took over 100 ms.
    said = designer.process.stderr.read().decode()
    assert said.splitlines()[-1] == f"receipt-designer: your unsaved changes are in {path}", said
    assert "panic" not in said, said
    with open(path) as file:
        assert json.load(file)["outline"]["entries"] == entries[1:]

    assert os.stat(path).st_mode & 0o777 == 0o600
    os.remove(path)


os.umask(0o022)
template = saved_after(b"sq")
entries = template["outline"]["entries"]
entries *= 3000 // len(entries)
with open("till.json", "w") as file:
    json.dump(template, file)

# Each of these keys has the whole template reviewed again, and leaves the outline as it is.
for stop in [signal.SIGTERM, signal.SIGHUP, signal.SIGINT]:
    for keys in [b"ww", b"+-", b"wu"]:
        check_rescue(stop, keys * 1500)
