"""What the scripts share: the largest array, the built server, and clients for it."""
import contextlib
import itertools
import os
import random
import secrets
import socket
import subprocess
import time
from concurrent.futures import ThreadPoolExecutor

PORT = int(os.environ["PORT"])
NAMES = [f"dish-{number:027}" for number in range(256)]
PAIRS = list(itertools.combinations(NAMES, 2))
TOKENS = {name: secrets.token_hex(16) for name in NAMES}
OPERATOR_TOKEN = secrets.token_hex(16)

rng = random.Random(1)
TRUTH = {name: rng.uniform(-4e8, 4e8) for name in NAMES}


class Client:
    def __init__(self, hello):
        self.stream = socket.create_connection(("127.0.0.1", PORT), timeout=150).makefile("rw")
        assert self.ask(hello)[0] == "OK"

    def ask(self, request):
        print(request, file=self.stream, flush=True)
        return self.stream.readline().split()

    def headed_listing(self, request):
        """Returns the words that follow a listing's count, and its lines."""
        status, count, *heading = self.ask(request)
        assert status == "OK", count
        return heading, [self.stream.readline().split() for _ in range(int(count))]

    def listing(self, request):
        heading, lines = self.headed_listing(request)
        assert heading == []
        return lines


def sign_in_agent(name):
    return Client(f"HELLO {TOKENS[name]}")


def sign_in_operator():
    return Client(f"HELLO OPERATOR {OPERATOR_TOKEN}")


def sign_everyone_in():
    """Returns the agents by name, and the operator."""
    return {name: sign_in_agent(name) for name in NAMES}, sign_in_operator()


@contextlib.contextmanager
def running_server(*options):
    command = [os.environ["PROGRAM"], "--listen", f"127.0.0.1:{PORT}", "--reference", NAMES[0], *options]
    settings = {
        "ANTENNA_TOKENS": ",".join(f"{name}:{token}" for name, token in TOKENS.items()),
        "OPERATOR_TOKENS": f"ops:{OPERATOR_TOKEN}",
    }
    with subprocess.Popen(command, env=os.environ | settings, stdout=subprocess.PIPE) as server:
        try:
            assert server.stdout.readline().startswith(b"listening")
            yield
        finally:
            server.terminate()
    assert server.returncode == 0


@contextlib.contextmanager
def timed(label):
    began = time.monotonic()
    yield
    print(f"{label}: {time.monotonic() - began:.2f} s")


def all_at_once(work):
    with ThreadPoolExecutor(len(NAMES)) as pool:
        return dict(zip(NAMES, pool.map(work, NAMES)))


def usual_uncertainty(pair):
    return rng.choice([0.05, 0.1, 0.3])


def report_pairs(agents, observation, faults, uncertainty_of=usual_uncertainty, noise=1):
    """Reports every pair, with `noise` times the noise that it states, and its fault."""
    requests = {name: [] for name in NAMES}
    for first, second in PAIRS:
        uncertainty = uncertainty_of((first, second))
        error = rng.gauss(0, noise * uncertainty) + faults.get((first, second), 0)
        delay = TRUTH[first] - TRUTH[second] + error
        requests[first].append(f"REPORT {observation} {second} {delay:.3f} {uncertainty}")

    def report(name):
        for request in requests[name]:
            assert agents[name].ask(request) == ["OK", "added"]

    with timed(f"reporting {len(PAIRS)} pairs"):
        all_at_once(report)


def check_lined_up(corrections, names, reference):
    for name in set(names) - {reference}:
        status, delay, uncertainty, *rest = corrections[name]
        assert [status, *rest] == ["OK", reference, "checked"], (name, corrections[name])
        assert abs(TRUTH[name] + float(delay) - TRUTH[reference]) < 5 * float(uncertainty)
