"""What the scripts in this folder share: the built server, a desk, and a way to run named checks."""
import json
import os
import socket
import subprocess
import sys
import tempfile
import time
import traceback
from concurrent.futures import ThreadPoolExecutor
from pathlib import Path

FAR_FUTURE = 4_070_952_000  # 990101120000


class Server:
    """The built program, in a folder of its own. A roster maps each pager to its attendant."""

    def __init__(self, roster, port=0):
        self.folder = Path(tempfile.mkdtemp(dir="."))
        self.listen = f"127.0.0.1:{port}"
        self.process = None
        self.replace_roster(roster)

    def __enter__(self):
        return self

    def __exit__(self, _kind, failure, _traceback):
        self.kill()
        if failure and self.process:
            failure.add_note("The server's log ends with:\n" + "\n".join(self.log()[-5:]))

    def replace_roster(self, roster):
        lines = [f"{pager} {attendant}" for pager, attendant in roster.items()]
        (self.folder / "next.txt").write_text("\n".join(lines))
        (self.folder / "next.txt").rename(self.folder / "roster.txt")

    def try_start(self, megabytes=None):
        """Kills any earlier run. Returns True once `desk` is greeted, or False on exit code 1."""
        self.kill()
        flags = f"--listen {self.listen} --roster roster.txt --data data --outbox outbox"
        with open(self.folder / "log", "w") as log:
            self.process = subprocess.Popen(
                [os.environ["PROGRAM"], *flags.split()],
                cwd=self.folder,
                env=os.environ | ({"STET_MEMORY": f"{megabytes}M"} if megabytes else {}),
                umask=0,  # so that only the server can make its files private
                stdout=subprocess.PIPE,
                stderr=log,
            )
        line = self.process.stdout.readline()
        if not line:
            assert self.process.wait() == 1
            return False
        assert line.startswith(b"listening on"), line
        self.port = int(line.split(b":")[-1])
        self.desk = Desk(self)
        return True

    def start(self, megabytes=None):
        assert self.try_start(megabytes), "the server refused to start"

    def stop(self):
        self.process.terminate()
        assert self.process.wait(timeout=10) == 0

    def kill(self):
        if self.process:
            self.process.kill()
            self.process.wait()

    def log(self):
        """Returns the lines of the last run, less the trace that a dev build puts under an error."""
        lines = (self.folder / "log").read_text().splitlines()
        return [line for line in lines if not line.startswith(" ")]

    def outbox_file(self, attendant):
        return self.folder / f"outbox/{attendant}.jsonl"

    def block_outbox(self, attendant):
        self.outbox_file(attendant).mkdir(parents=True)

    def outbox(self, attendant, field="message"):
        """Returns this field of each whole line."""
        path = self.outbox_file(attendant)
        whole_lines = path.read_text().split("\n")[:-1] if path.exists() else []
        return [json.loads(line)[field] for line in whole_lines]

    def wait_for(self, attendant, count, field="message", seconds=60):
        """Returns what `outbox` does, once there are at least this many pages."""
        deadline = time.monotonic() + seconds
        while len(pages := self.outbox(attendant, field)) < count:
            assert time.monotonic() < deadline, f"{attendant} has {len(pages)} of {count} pages"
            time.sleep(0.01)
        return pages


class Desk:
    """One connection, which has been greeted."""

    def __init__(self, server):
        self.socket = socket.create_connection(("127.0.0.1", server.port), timeout=30)
        self.replies = self.socket.makefile("rb")
        assert self.replies.readline().startswith(b"220")

    def write(self, *commands):
        self.socket.sendall("".join(f"{command}\r\n" for command in commands).encode())

    def read(self):
        """Returns the last line of a reply, and keeps what its 214 lines said in `listed`."""
        self.listed = []
        while (line := self.replies.readline()).startswith(b"214 "):
            self.listed.append(line[4:])
        return line.decode().strip()

    def ask(self, *commands):
        """Returns the reply to the last command. The others have to get 250."""
        self.write(*commands)
        for command in commands[:-1]:
            assert (reply := self.read()).startswith("250"), (command[:50], reply)
        return self.read()

    def try_send(self, pagers, message, until=None):
        """Returns the send's id, or None if it gets 554. `until` is in seconds since 1970."""
        hold = [time.strftime("HOLD %y%m%d%H%M%S +0000", time.gmtime(until))] if until else []
        reply = self.ask(*[f"PAGE {pager}" for pager in pagers], f"MESS {message}", *hold, "SEND")
        assert reply.startswith(("250 Message queued ", "554")), reply
        return reply.split()[-1] if reply.startswith("250") else None

    def send(self, pagers, message, until=None):
        send_id = self.try_send(pagers, message, until)
        assert send_id, "the send got 554"
        return send_id

    def send_until_full(self, pagers, message, until=None):
        """Repeats a send until it gets 554, and returns how many pages were taken."""
        count = 0
        while self.try_send(pagers, message, until):
            count += len(pagers)
        return count


def run_checks(*checks, side_by_side=False):
    """Runs every check, and names those that fail. One is a function, or that and its arguments."""

    def passes(check):
        function, *arguments = check if isinstance(check, tuple) else [check]
        name = f"{function.__name__}({', '.join(map(repr, arguments))})"
        try:
            function(*arguments)
        except Exception:
            sys.stdout.write(f"FAILED {name}\n{traceback.format_exc()}")
            return False
        sys.stdout.write(f"passed {name}\n")
        return True

    sys.stdout.reconfigure(line_buffering=True)
    with ThreadPoolExecutor(len(checks) if side_by_side else 1) as pool:
        results = list(pool.map(passes, checks))
    sys.exit(0 if all(results) else 1)
