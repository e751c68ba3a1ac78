#!/usr/bin/env python3
"""Runs the built server with the largest array, five times the stated noise, and 1,500 faults."""
import collections
import sys

sys.dont_write_bytecode = True
from harness import NAMES, PAIRS
from harness import all_at_once, check_lined_up, report_pairs, rng, running_server, sign_everyone_in, timed


def main():
    faults = {pair: rng.choice([-1, 1]) * 10 ** rng.uniform(2, 8) for pair in rng.sample(PAIRS, 1500)}
    with running_server():
        agents, operator = sign_everyone_in()
        report_pairs(agents, 1, faults, noise=5)
        assert operator.ask("SCALE 1 auto") == ["OK"]
        with timed("all corrections, under auto"):
            corrections = all_at_once(lambda name: agents[name].ask("CORRECTION 1"))
        check_lined_up(corrections, NAMES, NAMES[0])

        verdicts = {(link[0], link[1]): link[5] for link in operator.listing("LINKS 1")}
        assert verdicts == {pair: "faulty" if pair in faults else "accepted" for pair in PAIRS}

        with timed("QUALITY, for all the agents"):
            replies = list(all_at_once(lambda name: agents[name].headed_listing("QUALITY 1")).values())
        assert all(reply == replies[0] for reply in replies)

        (mode, factor, loops, misfit), lines = replies[0]
        assert mode == "auto" and 4.8 <= float(factor) <= 5.3
        assert int(loops) == len(PAIRS) - len(faults) - 255
        assert abs(float(misfit) - 5 / float(factor)) < 0.02
        faulty = collections.Counter(name for pair in faults for name in pair)
        assert lines == [[name, str(255 - faulty[name]), "0", str(faulty[name])] for name in NAMES]


if __name__ == "__main__":
    main()
