#!/usr/bin/env python3
"""Two copies of the server share a database, while a couple and the calligrapher use both."""
import os
import sys
from concurrent.futures import ThreadPoolExecutor

sys.dont_write_bytecode = True
sys.path.insert(0, os.path.join(os.path.dirname(os.path.abspath(__file__)), "lib"))
from service import PORT, Wedding, running

COUNT = 20

with running(PORT), running(PORT + 1), ThreadPoolExecutor(8) as pool:
    wedding = Wedding()

    def invite(n):
        guests = [{"given_name": f"Guest {n}"}]
        return wedding.edit("add_household", PORT + n % 2, address=["Bath"], guests=guests)

    def readdress(n):
        wedding.edit("correct_address", PORT + n % 2, household_id=added[n]["household_id"], address=["York"])

    def start_each_twice():
        tries = [(envelope, port) for envelope in wedding.get("queue")["items"] for port in (PORT, PORT + 1)]
        statuses = pool.map(lambda it: wedding.start(*it), tries)
        assert sorted(statuses) == [201] * COUNT + [409] * COUNT

    added = list(pool.map(invite, range(COUNT)))
    assert sorted(it["edit_id"] for it in added) == list(range(1, COUNT + 1))
    start_each_twice()
    list(pool.map(readdress, range(COUNT)))
    start_each_twice()

    bill = wedding.get("redos")
    assert (bill["charged_cents"], bill["pending_cents"]) == (COUNT * 450, 0)
    for redo in bill["items"]:
        guest = redo["new_wording"][0]
        assert redo["caused_by"]["summary"].endswith(f"household of {guest} from Bath to York")
