#!/usr/bin/env python3
"""Sends full-size photos through the built program to a real SMTP server on this machine, and reads
what arrives with Python's own mail parser. It runs in an empty folder."""
import base64
import email
import email.policy
import os
import re
import socket
import ssl
import subprocess
import threading

LIMIT = 25_000_000
PASSWORD = "open sesame"


class Server:
    """Only advertises its real limit over TLS, and only takes mail after a sign-in."""

    def __init__(self, is_implicit):
        self.is_implicit = is_implicit
        self.inbox = []
        self.refuses_after = None  # This many lines of a message, and then it hangs up.
        self.tls = ssl.SSLContext(ssl.PROTOCOL_TLS_SERVER)
        self.tls.load_cert_chain("server.pem", "server.key")
        self.listener = socket.create_server(("127.0.0.1", 0))
        self.address = f"localhost:{self.listener.getsockname()[1]}"
        threading.Thread(target=self.serve, daemon=True).start()

    def serve(self):
        while True:
            try:
                self.converse(self.listener.accept()[0])
            except OSError:
                pass  # The client hung up, as it should on a certificate that it doesn't trust.

    def converse(self, client):
        is_secure, is_signed_in = self.is_implicit, False
        if is_secure:
            client = self.tls.wrap_socket(client, server_side=True)
        lines = client.makefile("rb")
        client.sendall(b"220 mx.example\r\n")
        while line := lines.readline():
            verb = line[:4]
            if verb == b"EHLO" and is_secure:
                client.sendall(b"250-mx.example\r\n250-PIPELINING\r\n250-AUTH PLAIN\r\n250-SI")
                client.sendall(b"ZE %d\r\n250 HELP\r\n" % LIMIT)
            elif verb == b"EHLO":
                client.sendall(b"250-mx.example\r\n250-SIZE 1000\r\n250 STARTTLS\r\n")
            elif verb == b"STAR":
                client.sendall(b"220 go on\r\n")
                client, is_secure = self.tls.wrap_socket(client, server_side=True), True
                lines = client.makefile("rb")
            elif verb == b"AUTH":
                is_signed_in = base64.b64decode(line.split()[2]).decode() == f"\0ann\0{PASSWORD}"
                client.sendall(b"235 ok\r\n" if is_signed_in else b"535 wrong password\r\n")
            elif verb in (b"MAIL", b"RCPT"):
                client.sendall(b"250 ok\r\n" if is_signed_in else b"530 sign in first\r\n")
            elif verb == b"DATA":
                client.sendall(b"354 go on\r\n")
                if self.refuses_after is not None:
                    for _ in range(self.refuses_after):
                        lines.readline()
                    client.sendall(b"552 5.2.2 mailbox is full\r\n")
                    break
                body = iter(lines.__next__, b".\r\n")
                self.inbox.append(b"".join(line.removeprefix(b".") for line in body))
                client.sendall(b"250 queued\r\n")
            else:
                break
        client.close()


def make_certificates():
    key = "-newkey ec -pkeyopt ec_paramgen_curve:P-256 -nodes -days 2"
    for command in [
        f"openssl req -x509 {key} -subj /CN=root -keyout root.key -out root.pem",
        f"openssl req -x509 {key} -subj /CN=localhost -keyout server.key -out server.pem"
        " -CA root.pem -CAkey root.key"
        " -addext subjectAltName=DNS:localhost -addext basicConstraints=CA:FALSE",
    ]:
        subprocess.run(command.split(), check=True, capture_output=True)


def run(*arguments, exit_code=0, **settings):
    ran = subprocess.run(
        [os.environ["PROGRAM"], *arguments],
        env=os.environ | settings, capture_output=True, text=True, timeout=100,
    )
    assert ran.returncode == exit_code, (arguments[:4], ran.returncode, ran.stderr)
    return ran


def record(code, photos):
    for name, contents in photos.items():
        with open(name, "wb") as file:
            file.write(contents)
    run("artwork", code, "--title", "Étude à la fenêtre", "--lender", "Musée Nord")
    run("record", code, "--what", "Écaillage", "--where", "Lower left", *photos)
    for name in photos:
        os.remove(name)


message_ids = set()


def check_report(inbox, photos):
    arrived = []
    for number, raw in enumerate(inbox, 1):
        assert len(raw) <= LIMIT, len(raw)
        message = email.message_from_bytes(raw, policy=email.policy.default)
        assert message["To"] == "Musée Nord <ines@nord.example>", message["To"]
        assert message["Subject"].endswith(f"message {number} of {len(inbox)}"), message["Subject"]
        assert message["Message-ID"] not in message_ids, message["Message-ID"]
        message_ids.add(message["Message-ID"])

        heading, report = message.get_body().get_content().split("\r\n\r\n", 1)
        assert heading.startswith(f"This is message {number} of {len(inbox)}."), heading
        assert "Écaillage" in report and all(name in report for name in photos)

        held = [(part.get_filename(), part.get_content()) for part in message.iter_attachments()]
        assert re.findall(r"  (.*) \(", heading) == [name for name, _ in held], heading
        arrived += held

    assert arrived == sorted((f"change-1-{name}", contents) for name, contents in photos.items())


make_certificates()
os.environ.update(
    CONDITION_DATA="data",
    SMTP_FROM="Ann Lee <ann@city.example>",
    SMTP_USER="ann",
    SMTP_PASSWORD=PASSWORD,
    SSL_CERT_FILE=os.path.abspath("root.pem"),
)
run("lender", "Musée Nord", "ines@nord.example")

# Large photos over STARTTLS, with one that can't fit.
server = Server(is_implicit=False)
os.environ["SMTP_SERVER"] = server.address
photos = {f"détail {n}.jpg": os.urandom(n * 1_500_000 + n) for n in range(1, 13)}
record("L1", photos | {"whole.tif": os.urandom(19_000_000)})
assert "wrong password" in run("send", "L1", exit_code=1, SMTP_PASSWORD="guess").stderr
assert "TLS failed" in run("send", "L1", exit_code=1, SSL_CERT_FILE=os.path.abspath("server.key")).stderr
assert "whole.tif (19,000,000 bytes) is too large" in run("send", "L1", exit_code=1).stderr
assert server.inbox == []
run("detach", "L1", "1", "whole.tif")
run("send", "L1")
run("send", "L1")
check_report(server.inbox, photos)

# Many photos, over TLS from the start.
server = Server(is_implicit=True)
photos = {f"IMG_{n:04}.JPG": os.urandom(40_000 + n) for n in range(1000)}
record("L2", photos)
run("send", "L2", SMTP_SERVER=server.address, SMTP_TLS="implicit")
assert len(server.inbox) == 3, len(server.inbox)
check_report(server.inbox, photos)

# Wherever in a message the server refuses it, its words are passed on, and the change still waits.
os.environ.update(SMTP_SERVER=server.address, SMTP_TLS="implicit")
for size in 100, 200_000, 15_000_000:
    code = f"L{size}"
    record(code, {"crack.jpg": os.urandom(size)})
    for server.refuses_after in 0, 1, size // 114, size // 57:
        stderr = run("send", code, exit_code=1).stderr
        assert stderr == 'condition: the server refused: 552 "5.2.2 mailbox is full"\n', stderr
        assert "Waiting to be sent." in run("show", code).stdout
