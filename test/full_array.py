#!/usr/bin/env python3
"""Runs the built server with the largest array: 256 agents at once, and all 32,640 pairs."""
import socket
import sys
import time
from concurrent.futures import ThreadPoolExecutor

sys.dont_write_bytecode = True
from harness import NAMES, PAIRS, PORT, TOKENS, all_at_once, check_lined_up, report_pairs
from harness import rng, running_server, sign_everyone_in, timed, usual_uncertainty


def observe(agents, observation, faults, uncertainty_of=usual_uncertainty):
    """Returns the corrections and the verdicts for a new report of every pair."""
    report_pairs(agents, observation, faults, uncertainty_of)
    with timed(f"all corrections, with {len(faults)} faults"):
        corrections = all_at_once(lambda name: agents[name].ask(f"CORRECTION {observation}"))

    links = agents[NAMES[0]].listing(f"LINKS {observation}")
    assert len(links) == len(PAIRS)
    return corrections, {(link[0], link[1]): link[5] for link in links}


def check_scattered_faults(agents, operator):
    faults = {pair: rng.choice([-1, 1]) * 10 ** rng.uniform(1, 8) for pair in rng.sample(PAIRS, 1500)}
    corrections, verdicts = observe(agents, 1, faults)
    assert verdicts == {pair: "faulty" if pair in faults else "accepted" for pair in PAIRS}
    check_lined_up(corrections, NAMES, NAMES[0])

    assert operator.ask(f"REFERENCE 1 {NAMES[99]}") == ["OK"]
    moved = {name: rest for name, *rest in operator.listing("ANTENNAS 1")}
    check_lined_up(moved, NAMES, NAMES[99])
    shifts = {round(float(moved[name][1]) - float(corrections[name][1]), 3) for name in NAMES}
    assert len(shifts) == 1
    assert operator.ask("FORGET 1") == ["OK"]


def check_dead_receivers(agents):
    dead = set(NAMES[10::50])
    faults = {pair: rng.uniform(-500, 500) for pair in PAIRS if dead.intersection(pair)}
    corrections, _ = observe(agents, 2, faults)
    assert all(corrections[name][4] == "disputed" for name in dead)
    links = agents[NAMES[0]].listing("LINKS 2")
    worst = max(abs(float(link[4])) for link in links if link[5] == "disputed")
    assert all(float(corrections[name][2]) == worst for name in dead)
    check_lined_up(corrections, set(NAMES) - dead, NAMES[0])


def check_faults_among_noisy_receivers(agents):
    noisy = set(NAMES[3::13])
    faults = {pair: rng.uniform(-10, 10) for pair in PAIRS if noisy.intersection(pair)}
    faults |= {pair: rng.choice([-9.5, 9.5]) for pair in rng.sample(PAIRS, 500)}
    corrections, _ = observe(agents, 5, faults)
    check_lined_up(corrections, set(NAMES) - noisy, NAMES[0])


def check_pure_noise(agents, operator):
    """Its fit takes seconds, and OBSERVATIONS mustn't wait for it."""
    report_pairs(agents, 3, {pair: rng.uniform(-1e8, 1e8) for pair in PAIRS})
    with timed("all corrections, with only noise"), ThreadPoolExecutor(len(NAMES)) as pool:
        asked = [pool.submit(agents[name].ask, "CORRECTION 3") for name in NAMES]
        assert ["3", NAMES[0], str(len(PAIRS))] in operator.listing("OBSERVATIONS")
        assert not any(one.done() for one in asked)
    assert all(one.result()[4] == "disputed" for one in asked[1:])
    assert len(operator.listing("LINKS 3")) == len(PAIRS)


def check_fine_links_among_coarse(agents):
    """Each fine link has to be left out in turn, and an array can hardly have more that do."""
    order = [NAMES[0]] + rng.sample(NAMES[1:], len(NAMES) - 1)
    fine = {tuple(sorted(pair)) for pair in zip(order, order[1:])}
    corrections, _ = observe(agents, 6, {}, lambda pair: 0.001 if pair in fine else 1000)
    assert all(corrections[name][4] == "unchecked" for name in NAMES[1:])

    # With the chain cut in the middle, coarse links place its far half, and check each other.
    fine.remove(tuple(sorted(order[127:129])))
    corrections, _ = observe(agents, 7, {}, lambda pair: 0.001 if pair in fine else 1000)
    assert all(corrections[name][4] == "unchecked" for name in order[1:128])
    check_lined_up(corrections, order[128:], NAMES[0])


def check_hanging_up_after_a_short_run(agents):
    """These few arrive in one read, so they're kept. A longer run can lose its unconfirmed reports."""
    lines = [f"HELLO {TOKENS[NAMES[0]]}"] + [f"REPORT 4 {name} 1 1" for name in NAMES[2:22]]
    assert agents[NAMES[0]].ask(f"REPORT 4 {NAMES[1]} 1 1") == ["OK", "added"]
    with socket.create_connection(("127.0.0.1", PORT)) as hasty:
        hasty.sendall("".join(f"{line}\n" for line in lines).encode())

    deadline = time.monotonic() + 30
    while len(agents[NAMES[0]].listing("LINKS 4")) < 21:
        assert time.monotonic() < deadline, "a short run of reports was lost when its agent hung up"
        time.sleep(0.05)


def main():
    with running_server():
        agents, operator = sign_everyone_in()
        check_scattered_faults(agents, operator)
        check_dead_receivers(agents)
        check_faults_among_noisy_receivers(agents)
        check_pure_noise(agents, operator)
        check_fine_links_among_coarse(agents)
        check_hanging_up_after_a_short_run(agents)


if __name__ == "__main__":
    main()
