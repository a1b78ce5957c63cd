"""Asks for a large customer's due list and plan again and again, in a fleet of 500,000 parts."""
import json
import statistics

from harness import running_server
from wide_catalog import DUE_LIST, PLAN, ask_as_small_customer, check_rows, start_with_fleet, timed


def ask_twelve_times(route):
    replies, times = zip(*(timed(route) for _ in range(12)))
    print(route, *(f"{seconds:.2f}" for seconds in times), flush=True)
    assert len(set(replies)) == 1
    return replies[0], times


for types in [50, 1000]:
    start_with_fleet(machines=5000, types=types)
    replies = []
    for route in [DUE_LIST, PLAN]:
        with running_server():
            reply, times = ask_twelve_times(route)
        limit = 2 * statistics.median(times[:5])
        assert max(times) < limit

        with running_server():
            ask_as_small_customer(route)
            again, times = ask_twelve_times(route)
        assert again == reply and max(times) < limit
        replies.append(json.loads(reply))
    check_rows(*replies)
