#!/usr/bin/env python3
"""Runs the built server in whole steps, with the largest array and with the longest chain."""
import sys

sys.dont_write_bytecode = True
from harness import NAMES, PAIRS, all_at_once, report_pairs, rng, running_server, sign_everyone_in, timed

FULL, CHAIN = 1, 2
REFERENCES = NAMES[::51]


def picoseconds(time):
    whole, decimals = time.split(".")
    assert len(decimals) == 3 and time != "-0.000"
    return int(whole + decimals)


def corrections(agents, operator, observation):
    """Returns every antenna's correction under each of REFERENCES."""
    listings = []
    for reference in REFERENCES:
        assert operator.ask(f"REFERENCE {observation} {reference}") == ["OK"]
        listed = {name: rest for name, *rest in operator.listing(f"ANTENNAS {observation}")}
        assert listed == all_at_once(lambda name: agents[name].ask(f"CORRECTION {observation}"))
        listings.append(listed)
    return listings


def check_steps(listings, exact_listings, step):
    differences = set()
    for listed, exact in zip(listings, exact_listings):
        delays = [picoseconds(listed[name][1]) for name in NAMES]
        for name, delay in zip(NAMES, delays):
            assert delay % step == 0 and abs(delay - picoseconds(exact[name][1])) < step
            assert listed[name][0] == exact[name][0] and listed[name][2:] == exact[name][2:]
        differences.add(tuple(delay - delays[0] for delay in delays))
    assert len(differences) == 1, "the reference changed how two corrections differ"


def main():
    with running_server():
        agents, operator = sign_everyone_in()
        report_pairs(agents, FULL, {pair: 10 ** rng.uniform(1, 8) for pair in rng.sample(PAIRS, 1500)})
        for earlier, later in zip(NAMES, NAMES[1:]):
            assert agents[later].ask(f"REPORT {CHAIN} {earlier} 999999999.998 0.1") == ["OK", "added"]
        exact = {observation: corrections(agents, operator, observation) for observation in [FULL, CHAIN]}

    for step in ["0.002", "0.003", "0.500", "1000.000"]:
        with running_server("--step", step), timed(f"all corrections, in steps of {step}"):
            agents, operator = sign_everyone_in()
            for observation in exact:
                check_steps(corrections(agents, operator, observation), exact[observation], picoseconds(step))

    with running_server():
        agents, operator = sign_everyone_in()
        assert all(corrections(agents, operator, observation) == exact[observation] for observation in exact)


if __name__ == "__main__":
    main()
