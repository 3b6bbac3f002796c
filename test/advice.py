#!/usr/bin/env python3
"""Pastes the command that `send` suggests into a real shell. It runs in an empty folder."""
import os
import re
import socket
import string
import subprocess
import threading


def lose_every_message(listener):
    while True:
        client = listener.accept()[0]
        with client, client.makefile("rb") as lines:
            client.sendall(b"220 mx.example\r\n")
            while (verb := lines.readline()[:4]) in (b"EHLO", b"MAIL", b"RCPT"):
                client.sendall(b"250 ok\r\n")
            if verb == b"DATA":
                client.sendall(b"354 go on\r\n")
                while lines.readline() not in (b".\r\n", b""):
                    pass


def run(*arguments):
    return subprocess.run(arguments, capture_output=True, text=True, timeout=100)


def condition(*arguments):
    ran = run("condition", *arguments)
    assert ran.returncode == 0, (arguments, ran.stderr)
    return ran.stdout


# Loses a report on a new artwork, and returns the command that the registrar is told to run.
def advice_for(code):
    condition("artwork", "--title=Vase", "--lender=Tate", "--", code)
    condition("record", "--what=Chip", "--where=Rim", "--", code)
    return re.search("condition settle .*", run("condition", "send", "--", code).stderr)[0]


listener = socket.create_server(("127.0.0.1", 0))
threading.Thread(target=lose_every_message, args=[listener], daemon=True).start()
with open("condition", "w") as wrapper:
    wrapper.write('#!/bin/sh\nexec "$PROGRAM" "$@"\n')
os.chmod("condition", 0o755)
os.environ.update(
    PATH=os.getcwd() + os.pathsep + os.environ["PATH"],
    CONDITION_DATA="data",
    SMTP_SERVER=f"127.0.0.1:{listener.getsockname()[1]}",
    SMTP_TLS="off",
    SMTP_FROM="ann@city.example",
)
condition("lender", "Tate", "tom@tate.example")

# An artwork's number may hold anything that a shell or the command line would act on.
codes = ["L1", "L 1", "Étude", "L.$HOME", "L`echo 1`", "--help"]
codes += [shape.replace("_", mark) for mark in string.punctuation for shape in ("_1", "L_1")]
for code in codes:
    advice = advice_for(code)

    # As it stands, the command doesn't answer for the lender.
    before = condition("show", "--", code)
    run("sh", "-c", advice)
    assert condition("show", "--", code) == before, advice

    # With her answer, it settles this message.
    ran = run("sh", "-c", f"{advice} lost")
    assert ran.stdout == "Recorded that message 1 of report 1 was lost.\n", (advice, ran.stderr)
    assert "Waiting to be sent." in condition("show", "--", code), advice
