#!/usr/bin/env python3
"""Takes a list of the most guests, with the longest text, through each route."""
import os
import subprocess
import sys
import time

sys.dont_write_bytecode = True
sys.path.insert(0, os.path.join(os.path.dirname(os.path.abspath(__file__)), "lib"))
from service import Wedding, call, running

MAX_GUESTS = 2000


def longest(label):
    """Returns 100 characters, of four bytes each where they can be."""
    return (f"{label} " + "𠮷𠮷𠮷𠮷 " * 20)[:99] + "𠮷"


def household(first, size):
    parts = ("title", "given_name", "family_name", "suffix")
    return {
        "address": [longest(f"{first}.{line}") for line in range(6)],
        "guests": [{part: longest(f"{first + at:04}") for part in parts} for at in range(size)],
    }


def sql(statements):
    subprocess.run(["psql", "-q1", "-v", "ON_ERROR_STOP=1", "-c", statements, os.environ["DATABASE_URL"]], check=True)


def timed(label, action):
    began = time.monotonic()
    result = action()
    print(f"  {label}: {time.monotonic() - began:.2f} s", flush=True)
    return result


def largest_households():
    wedding = Wedding()
    for first in range(0, MAX_GUESTS, 50):
        wedding.edit("add_household", **household(first, 50))
    for envelope in wedding.get("queue")["items"]:
        assert wedding.start(envelope) == 201
    return wedding


def most_pairs():
    """Takes full households of inked pairs through a change to each, and through the new edits."""
    print(f"{MAX_GUESTS // 2} pairs")
    wedding = Wedding()
    for first in range(0, MAX_GUESTS, 50):
        sent = household(first, 50)
        for guest in sent["guests"]:
            guest.update(family_name=longest(first), suffix=None)
        wedding.edit("add_household", **sent)

    # Each household takes 51 ids, of which the first is its own.
    sql(f"""
        insert into pair select wedding_id, id, id + 1, 'traditional' from guest
          where wedding_id = {wedding.id} and (id - household_id) % 2 = 1""")
    wedding.edit("set_format", style="formal", line_width=36)  # This composes the pairs.
    for envelope in wedding.get("queue")["items"]:
        assert sum(" and " in line for line in envelope["wording"]) == 25
        assert wedding.start(envelope) == 201

    for kind, fields, redos in [
        ("set_format", {"style": "first_names", "line_width": 3}, MAX_GUESTS // 50),
        ("unpair_guest", {"guest_id": 3}, MAX_GUESTS // 50),
        ("set_format", {"style": "formal", "line_width": 36}, 1),
        ("pair_guests", {"first_guest_id": 2, "second_guest_id": 3, "form": "traditional"}, 0),
        ("set_family_name", {"household_id": 1, "family_name": longest("Family")}, 1),
    ]:
        timed(kind, lambda: wedding.edit(kind, **fields))
        assert wedding.get("redos")["pending_cents"] == redos * 450

    assert len(timed("list", lambda: wedding.get("list"))["pairs"]) == MAX_GUESTS // 2


def most_households():
    """It would take minutes to send each of these, so all but the first are copied in the database."""
    wedding = Wedding()
    wedding.edit("add_household", **household(0, 1))
    copies = f"generate_series(1, {MAX_GUESTS - 1}) n where wedding_id = {wedding.id}"
    sql(f"""
        insert into household select wedding_id, id + 2 * n, address from household, {copies};
        insert into guest
          select wedding_id, id + 2 * n, household_id + 2 * n, title,
            to_char(n, 'fm0000') || substr(given_name, 5), family_name, suffix, is_child
          from guest, {copies};
        insert into envelope (wedding_id, id, guest_ids, wording, version)
          select wedding_id, id + 2 * n, array[guest_ids[1] + 2 * n], wording, version
          from envelope, {copies};
        update wedding set last_id = {2 * MAX_GUESTS} where id = {wedding.id}""")
    wedding.edit("set_format", style="formal", line_width=36)  # This composes the copies.
    sql(f"""
        insert into lettering (wedding_id, id, household_id, guest_ids, wording, is_finished, inked)
          select wedding_id, (id + 1) / 2, id, guest_ids, wording, true, jsonb_build_object(
            'names', (select jsonb_agg(jsonb_build_array(id, to_jsonb(guest) - array['wedding_id', 'id', 'household_id']))
              from guest where guest.wedding_id = envelope.wedding_id and household_id = envelope.id),
            'address', address,
            'format', jsonb_build_object('style', 'formal', 'line_width', 36))
          from envelope join household using (wedding_id, id) where wedding_id = {wedding.id};
        update wedding set last_lettering_id = {MAX_GUESTS} where id = {wedding.id}""")
    return wedding


def exercise(wedding, households):
    print(f"{households} households")
    one_more = {"type": "add_household", **household(MAX_GUESTS, 1)}
    status, refusal = call(wedding.token, "POST", f"{wedding.path}/edits", one_more)
    assert (status, refusal["code"]) == (409, "list_full")

    timed("spoil all", lambda: wedding.edit("set_format", style="first_names", line_width=3))
    assert timed("redos", lambda: wedding.get("redos"))["pending_cents"] == households * 450
    redo = timed("queue", lambda: wedding.get("queue"))["items"][0]
    assert timed("start a redo", lambda: wedding.start(redo)) == 201

    timed("reverse", lambda: wedding.edit("set_format", style="formal", line_width=36))
    bill = wedding.get("redos")
    assert (bill["charged_cents"], bill["pending_cents"]) == (450, 0)

    envelopes = timed("envelopes", lambda: wedding.get("envelopes"))["items"]
    guest_ids = [id for envelope in envelopes for id in envelope["guest_ids"]]
    assert len(guest_ids) == len(set(guest_ids)) == MAX_GUESTS
    assert len(timed("list", lambda: wedding.get("list"))["households"]) == households
    assert timed("edits", lambda: wedding.get("edits"))["items"]
    ruin_all(wedding, envelopes)


def ruin_all(wedding, envelopes):
    """It would take minutes to ruin each, so all but the first are ruined in the database."""
    first = envelopes[0]["lettering_id"]
    wedding.mark(first, "finish")
    timed("ruin", lambda: wedding.mark(first, "ruin"))
    in_use = f"wedding_id = {wedding.id} and spoiled_by is null and not is_ruined"
    sql(f"""
        insert into waiver select wedding_id, id, household_id, guest_ids, false, '{{}}', '[]'
          from lettering where {in_use};
        update lettering set is_finished = true, is_ruined = true, custody = null where {in_use}""")

    timed("edit all ruined", lambda: wedding.edit("set_format", style="full_names", line_width=36))
    queue = timed("queue", lambda: wedding.get("queue"))["items"]
    assert [envelope["status"] for envelope in queue] == ["to_letter"] * len(envelopes)
    assert timed("start again", lambda: wedding.start(queue[0])) == 201
    bill = wedding.get("redos")
    assert (bill["charged_cents"], bill["pending_cents"]) == (450, 0)


with running():
    exercise(largest_households(), MAX_GUESTS // 50)
    exercise(most_households(), MAX_GUESTS)
    most_pairs()
