"""Drives a headless Chromium over a pipe, for the scripts that check what a reader really sees."""
import json
import os
import pathlib
import shutil
import subprocess
import sys


class Chromium:
    """One tab, for a `with` block. The script is skipped if there's no Chromium."""

    def __enter__(self):
        if shutil.which("chromium") is None:
            pathlib.Path(os.environ["SKIP_FILE"]).write_text("there's no chromium")
            sys.exit(0)

        # It opens only our own pictures, and its sandbox won't start in a container.
        command = """exec chromium --headless --no-sandbox --disable-background-networking \
            --user-data-dir=profile --remote-debugging-pipe 3<&0 4>&1 >/dev/null 2>&1"""
        self.process = subprocess.Popen(
            command, shell=True, stdin=subprocess.PIPE, stdout=subprocess.PIPE
        )
        self.unread, self.session = b"", {}
        tab = self.call("Target.createTarget", url="about:blank")
        self.session = self.call("Target.attachToTarget", flatten=True, **tab)
        return self

    def __exit__(self, *_):
        self.process.communicate()  # It quits when its pipe is closed.

    def call(self, method, **params):
        message = {"id": 1, "method": method, "params": params, **self.session}
        self.process.stdin.write(json.dumps(message).encode() + b"\0")
        self.process.stdin.flush()
        while "id" not in (answer := self.next_message()):
            pass
        return answer["result"]

    def open(self, path):
        self.call("Page.navigate", url=pathlib.Path(path).resolve().as_uri())
        self.evaluate("""new Promise(
            done => document.readyState == "complete" ? done() : addEventListener("load", done))""")

    def evaluate(self, script):
        answer = self.call("Runtime.evaluate", expression=script, awaitPromise=True, returnByValue=True)
        return answer["result"].get("value")

    def next_message(self):
        while b"\0" not in self.unread:
            more = self.process.stdout.read1()
            assert more, "Chromium quit"
            self.unread += more
        message, self.unread = self.unread.split(b"\0", 1)
        return json.loads(message)
