"""What the scripts share: the built program, a client for it, a mail relay and a link to cut."""
import contextlib, json, os, select, socket, socketserver, subprocess, threading, time
import urllib.error, urllib.parse, urllib.request

PORT = int(os.environ["PORT"])
PASSWORD = "a password for the scripts"
LARGEST = 2**53 - 1  # The limit on a sequence number, a boot or an offset.


def call(method, path, token=None, body=None, port=PORT):
    """Returns the reply's status and its JSON."""
    request = urllib.request.Request(
        f"http://127.0.0.1:{port}{path}",
        method=method,
        data=None if body is None else json.dumps(body).encode(),
        headers={"content-type": "application/json"},
    )
    if token:
        request.add_header("authorization", f"Bearer {token}")
    try:
        reply = urllib.request.urlopen(request, timeout=60)
    except urllib.error.HTTPError as refusal:
        reply = refusal
    return reply.status, json.loads(reply.read() or "null")


def ok(*arguments, **options):
    status, body = call(*arguments, **options)
    assert status < 300, (status, body)
    return body


def timed(what, method, path, token, body=None):
    """Like `ok`, and prints how long the request took."""
    began = time.monotonic()
    reply = ok(method, path, token, body)
    print(f"{what}: {time.monotonic() - began:.2f} s")
    return reply


def health(port=PORT):
    """Returns the status of /healthz, and its text."""
    try:
        reply = urllib.request.urlopen(f"http://127.0.0.1:{port}/healthz", timeout=60)
    except urllib.error.HTTPError as refusal:
        reply = refusal
    return reply.status, reply.read().decode()


def wait_until(condition, seconds=40):
    deadline = time.monotonic() + seconds
    while not condition():
        assert time.monotonic() < deadline, "timed out"
        time.sleep(0.1)


class Relay(socketserver.ThreadingTCPServer):
    """Refuses recipients named nobody, and answers a completed mail with `final_replies`, then 250."""

    daemon_threads = True

    def __init__(self):
        super().__init__(("127.0.0.1", 0), Conversation)
        self.mails, self.final_replies = [], []
        threading.Thread(target=self.serve_forever, daemon=True).start()

    def answer(self, mail):
        return self.final_replies.pop(0) if self.final_replies else "250 ok"


class Conversation(socketserver.StreamRequestHandler):
    def say(self, reply):
        self.wfile.write(reply.encode() + b"\r\n")

    def handle(self):
        # A script may kill its server in the middle of a mail.
        with contextlib.suppress(ConnectionError):
            self.converse()

    def converse(self):
        self.say("220 relay")
        for command in self.rfile:
            if command.startswith(b"QUIT"):
                return
            elif command.startswith(b"RCPT TO:<nobody@"):
                self.say("550 5.1.1 no such user")
            elif command.startswith(b"DATA"):
                self.say("354 go on")
                self.take_mail()
            else:
                self.say("250 ok")

    def take_mail(self):
        text = ""
        for line in self.rfile:
            if line == b".\r\n":
                reply = self.server.answer(text)
                if reply.startswith("250"):
                    self.server.mails.append(text)
                return self.say(reply)
            text += line.decode()


class Link(socketserver.ThreadingTCPServer):
    """A way to the database, by `url`. While it's cut it hangs up, or if it's silent, passes nothing on."""

    daemon_threads = True
    request_queue_size = 64

    def __init__(self, is_silent=False):
        super().__init__(("127.0.0.1", 0), Forwarding)
        self.is_silent, self.is_cut = is_silent, False
        self.database = urllib.parse.urlsplit(os.environ["DATABASE_URL"])
        login = self.database.netloc.rpartition("@")[0]
        self.url = self.database._replace(netloc=f"{login}@127.0.0.1:{self.server_address[1]}").geturl()
        threading.Thread(target=self.serve_forever, daemon=True).start()


class Forwarding(socketserver.BaseRequestHandler):
    def handle(self):
        link, near = self.server, self.request
        address = (link.database.hostname, link.database.port)
        with contextlib.suppress(ConnectionError), socket.create_connection(address) as far:
            while True:
                ready = select.select([near, far], [], [], 0.05)[0]
                while link.is_cut:
                    if not link.is_silent:
                        return
                    time.sleep(0.05)
                for source in ready:
                    if not (data := source.recv(65536)):
                        return
                    (far if source is near else near).sendall(data)


@contextlib.contextmanager
def server(relay, port=PORT, link=None):
    settings = {
        "PORT": str(port),
        "ADMIN_NAME": "root",
        "ADMIN_PASSWORD": PASSWORD,
        "SMTP": f"127.0.0.1:{relay.server_address[1]}",
        "SMTP_PLAIN": "true",
        "MAIL_FROM": "desk@example.com",
    }
    if link:
        settings["DATABASE_URL"] = link.url
    process = subprocess.Popen([os.environ["PROGRAM"]], env=os.environ | settings)

    def is_up():
        assert process.poll() is None, "the server exited"
        with contextlib.suppress(OSError):
            return health(port) == (200, "ok")

    try:
        wait_until(is_up)
        yield process
    finally:
        process.kill()
        process.wait()


def set_up():
    """Adds terminal 1, and returns the admin's token and the terminal's key."""
    admin = ok("POST", "/login", body={"name": "root", "password": PASSWORD})["token"]
    ok("POST", "/terminals", admin, {"name": "olt-1"})
    key = ok("POST", "/terminals/1/keys", admin, {"label": "script", "password": PASSWORD})["key"]
    return admin, key


def add_tree(admin, port, n, m, mailing_list=("noc@example.com",), at=PORT, **more):
    rule = {"tolerance_ns": 100, "n": n, "m": m}
    tree = {"terminal_id": 1, "port": port, "rule": rule, "mailing_list": mailing_list}
    return ok("POST", "/trees", admin, tree | more, port=at)["id"]


def upload(port, reports):
    return {"port": port, "reports": [dict(zip(("unit", "sequence", "offset_ns"), r)) for r in reports]}


def flapping_frames(unit, count, first=0):
    """Reports that are bad and good by turns. Under 1 of 1, each pair is a recovered incident."""
    return [(unit, first + i, 0 if i % 2 else 500) for i in range(count)]


def add_recovered(key, port, count):
    """Under 1 of 1, gives unit a this many recovered incidents, in whole uploads. Returns their ids."""
    ids = []
    for first in range(0, 2 * count, 10_000):
        reports = flapping_frames("a", 10_000, first)
        ids += ok("POST", "/reports", key, upload(port, reports))["opened"]
    return ids
