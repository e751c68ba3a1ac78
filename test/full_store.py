#!/usr/bin/env python3
"""One agent fills the built server's store with observations, and an operator makes room."""
import sys

sys.dont_write_bytecode = True
from harness import NAMES, all_at_once, rng, running_server, sign_in_agent, sign_in_operator, timed


def open_observations(numbers):
    """The one agent uses many connections, so that its reports share each write to the disk."""
    requests = [f"REPORT {number} {NAMES[0]} 1 1" for number in numbers]
    connections = {name: sign_in_agent(NAMES[1]) for name in NAMES}

    def report(name):
        for request in requests[NAMES.index(name) :: len(NAMES)]:
            assert connections[name].ask(request) == ["OK", "added"]

    with timed(f"opening {len(numbers)} observations"):
        all_at_once(report)


def main():
    numbers = {0, 2**63 - 1}
    while len(numbers) < 100_000:
        numbers.add(rng.getrandbits(rng.randint(8, 63)))

    with running_server():
        open_observations(numbers)
        other = sign_in_agent(NAMES[2])
        refused = f"REPORT {2**63 - 2} {NAMES[0]} 1 1"
        assert other.ask(refused) == ["ERR", "full"]

        operator = sign_in_operator()
        with timed("listing them"):
            listed = operator.listing("OBSERVATIONS")
        assert listed == [[str(number), NAMES[0], "1"] for number in sorted(numbers)]
        assert operator.ask(f"FORGET {listed[50_000][0]}") == ["OK"]
        assert other.ask(refused) == ["OK", "added"]


if __name__ == "__main__":
    main()
