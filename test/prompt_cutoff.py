#!/usr/bin/env python3
"""In a flood, a cutoff is answered whether the input then never pauses, pauses or fails."""
import signal
import socket
import subprocess
import threading

from harness import batch, cutoff, prepare, start

# A blank line that's long enough to make a backlog of what comes with it.
PADDING = b" " * 20_000 + b"\n"


def await_closed(desk, number):
    assert any(b'{"number":%d,"stage":"closed"' % number in each for each in desk.stdout), number


def test_input_that_never_pauses(desk, clerk):
    """This also sends the flood that the other two need."""
    answered = threading.Event()

    def keep_sending():
        clerk.sendall(("".join(batch(n) for n in range(400)) + cutoff(2)).encode())
        while not answered.is_set():
            clerk.sendall(PADDING * 50)

    sender = threading.Thread(target=keep_sending, daemon=True)
    sender.start()
    await_closed(desk, 2)
    answered.set()
    sender.join()


def test_input_that_pauses(desk, clerk):
    clerk.sendall(cutoff(3).encode() + PADDING)
    await_closed(desk, 3)


def test_input_that_fails(desk, clerk, desks_end):
    desks_end.sendall(b"Closing a socket that has unread bytes makes its peer's reads fail.")
    clerk.sendall(cutoff(4).encode() + PADDING)
    clerk.close()
    await_closed(desk, 4)
    assert desk.wait() == 3


def main():
    signal.alarm(600)
    prepare(passages=402)
    clerk, desks_end = socket.socketpair()
    desk = start(stdin=desks_end, stdout=subprocess.PIPE, stderr=subprocess.DEVNULL)
    test_input_that_never_pauses(desk, clerk)
    test_input_that_pauses(desk, clerk)
    test_input_that_fails(desk, clerk, desks_end)


main()
