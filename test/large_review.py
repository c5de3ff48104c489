#!/usr/bin/env python3
"""Reviews two large bills in the built program, on a terminal, and checks the bridge that it
prints against exact fractions. To try another size, pass the number of metered charges."""
import fcntl
import json
import os
import pty
import random
import re
import select
import struct
import subprocess
import sys
import termios
import time
from fractions import Fraction

CHARGES = int(sys.argv[1]) if len(sys.argv) > 1 else 20_000
ROWS_PER_CHARGE = 5
CHARGES_PER_FEE = 10
COMMAND = [os.environ["PROGRAM"], "before.csv", "after.csv", "review.json"]
DIMENSIONS = ["team", "service", "region", "item", "currency"]
RATES = {"USD": ("1", "1"), "EUR": ("1.0843", "1.1207"), "JPY": ("0.006712", "0.006498")}
EFFECTS = ["usage", "price", "exchange"]
END_OF_FRAME = b"\x1b[?2026l"
UP, DOWN, ESCAPE = b"\x1b[A", b"\x1b[B", b"\x1b"
CLICK_ON_A_ROW = b"\x1b[<0;10;8M\x1b[<0;10;8m"


def cents(amount):
    return int(amount * 100 + Fraction(1, 2))


def write_bills():
    """Returns each charge's labels, and its amounts in cents as one thing changes at a time."""
    rng = random.Random(1)
    charges = []
    with open("before.csv", "w") as before, open("after.csv", "w") as after:
        for bill in (before, after):
            bill.write(",".join(DIMENSIONS) + ",usage,cost,exchange_rate\n")

        for at in range(CHARGES):
            currency = rng.choice(list(RATES))
            labels = [f"team-{rng.randrange(100)}", f"service-{rng.randrange(60)}",
                      f"region-{rng.randrange(20)}", f"item-{at}", currency]
            usages = [rng.randrange(1, 5000), rng.randrange(1, 5500)]
            old_price = rng.randrange(1, 10**6)
            prices = [old_price, rng.choice([old_price, old_price + 1, rng.randrange(1, 10**6)])]
            for bill, usage, price, rate in zip((before, after), usages, prices, RATES[currency]):
                row = f"{','.join(labels)},{usage},{usage * price}E-6,{rate}\n"
                bill.write(row * ROWS_PER_CHARGE)

            u0, u1 = (usage * ROWS_PER_CHARGE for usage in usages)
            p0, p1 = (Fraction(price, 10**6) for price in prices)
            r0, r1 = map(Fraction, RATES[currency])
            amounts = [u0 * p0 * r0, u1 * p0 * r0, u1 * p1 * r0, u1 * p1 * r1]
            if u1 > u0 and abs(u0 * p1 - u0 * p0) < Fraction(1, 100):
                amounts[1] = amounts[2]
            named = dict(zip(DIMENSIONS, labels))
            charges.append(({**named, "billing": "metered"}, [cents(each) for each in amounts]))

            if at % CHARGES_PER_FEE == 0:
                f0 = rng.randrange(1, 2000)
                f1 = rng.choice([f0, rng.randrange(1, 2000)])
                for bill, fee, rate in zip((before, after), (f0, f1), RATES[currency]):
                    bill.write(f"{','.join(labels)},{rng.choice(['', '0'])},{fee},{rate}\n")

                amounts = [f0 * r0, f0 * r0, f1 * r0, f1 * r1]
                charges.append(({**named, "billing": "flat"}, [cents(each) for each in amounts]))

    return charges


class Session:
    """The program on a terminal, from when its screen is up until it has quit."""

    def __enter__(self):
        self.terminal, self.its_end = pty.openpty()
        fcntl.ioctl(self.its_end, termios.TIOCSWINSZ, struct.pack("4H", 24, 80, 0, 0))
        self.started = time.monotonic()
        self.program = subprocess.Popen(COMMAND, stdin=self.its_end, stdout=self.its_end,
                                        stderr=self.its_end, env={**os.environ, "TERM": "xterm"})
        self.read_until(END_OF_FRAME)
        print(f"the screen was up after {time.monotonic() - self.started:.2f} s")
        return self

    def __exit__(self, failure, *_):
        try:
            if not failure:
                os.write(self.terminal, b"q")
                self.read_until(b"decisions saved")
                assert self.program.wait(10) == 0
                print(f"the session took {time.monotonic() - self.started:.2f} s")
        finally:
            self.program.kill()

    def read_until(self, wanted):
        output = b""
        while wanted not in output:
            assert select.select([self.terminal], [], [], 120)[0], output[-2000:]
            output += os.read(self.terminal, 65536)
        return output

    def press(self, *pieces):
        """Types each piece the moment that the one before it has been drawn."""
        for keys in pieces:
            os.write(self.terminal, keys)
            assert b"ignored" not in self.read_until(END_OF_FRAME), keys

    def go_on(self):
        """Presses Esc at a warning."""
        os.write(self.terminal, ESCAPE)
        self.read_until(b"quit")

    def press_unseen(self, *pieces):
        """Types the pieces a second apart, while the terminal takes no output."""
        termios.tcflow(self.its_end, termios.TCOOFF)
        for keys in pieces:
            os.write(self.terminal, keys)
            time.sleep(1)
        termios.tcflow(self.its_end, termios.TCOON)


def effects(amounts):
    return [later - earlier for earlier, later in zip(amounts, amounts[1:])]


def trend(left):
    up = sum(effect for effect in left if effect > 0)
    down = -sum(effect for effect in left if effect < 0)
    if min(up, down) > abs(up - down):
        return "hidden_rise"
    return "rise" if up > down else "fall" if down > up else None


def share(group, labels, left):
    """Returns what a group or a cause takes from a charge that has these effects left."""
    if any(labels[label["dimension"]] != label["name"] for label in group["labels"]):
        return [0, 0, 0]
    if group["trend"] == trend(left):
        return left
    return [amount if group["trend"] == f"{name}_{'rise' if amount > 0 else 'fall'}" else 0
            for name, amount in zip(EFFECTS, left)]


def shares(labels, amounts, entries):
    """Returns what each step has of one charge, and then what the remainder has."""
    left, steps = effects(amounts), []
    for entry in entries:
        if "decided" in entry:
            steps.append(share(entry["decided"]["group"], labels, left))
            left = [had - taken for had, taken in zip(left, steps[-1])]
        else:
            left = [had + back for had, back in zip(left, steps.pop(entry["reopened"]))]
    return steps + [left]


def expected_bridge(charges, entries):
    steps = zip(*(shares(labels, amounts, entries) for labels, amounts in charges))

    def change_and_effects(members):
        totals = [sum(member[at] for member in members) for at in range(3)]
        return [sum(totals)] + totals

    everything = [amounts for _, amounts in charges]
    level = sum(amounts[0] for amounts in everything)
    rows = [[level]]
    for members in steps:
        level += change_and_effects(members)[0]
        rows.append([level] + change_and_effects(members))

    later_bill = sum(amounts[3] for amounts in everything)
    return rows + [[later_bill] + change_and_effects([effects(each) for each in everything])]


def printed_bridge():
    """Returns each row's running total in cents, and then any change and effects."""
    text = subprocess.run(COMMAND + ["--print"], check=True, capture_output=True, text=True).stdout
    return [[int(re.sub(r"[,.]", "", amount)) for amount in re.findall(r"[-+]?[\d,]+\.\d\d", line)]
            for line in text.split("\n\n")[0].splitlines()[1:]]


def step_amounts(bridge):
    """Returns each step's change and effects, which stay the same when another step is reopened."""
    _earlier_bill, *steps, _unexplained, _later_bill = bridge
    return [amounts for _running_total, *amounts in steps]


def saved(field):
    with open("review.json") as file:
        return json.load(file)[field]


def settle_seven_groups():
    with Session() as session:
        session.press(b"e", b"e", b"oAnn\r", DOWN * 30, b"e", b"b", b"e", b"b", b"e", b"u")

    # Only the first of the two unseen keys settles anything.
    with Session() as session:
        session.press(b"e", DOWN * 70)
        session.press_unseen(b"e", b"e")
        session.read_until(b"A key was ignored")
        session.go_on()


def settle_three_causes_a_group_and_a_cause():
    with Session() as session:
        session.press(b"c", b"e", b"oAnn\r", b"b", b"e", b"e", b"u")
        session.press(b"c", b"e", b"c", DOWN * 9, b"e")


def reopen_and_settle_one_more(step_count, reopened):
    """Takes the steps' positions, latest first."""
    with Session() as session:
        session.press(b"v")
        selected = step_count - 1
        for step in reopened:
            session.press(UP * (selected - step), b"u")
            selected = step  # The step that followed has moved up to here.
        session.press(b"v", b"e")


def type_behind_slips():
    """What's behind an Esc that's read as Alt, or a click on a list that has gone, does nothing."""
    with Session() as session:
        for slip, warning in [(ESCAPE + b"n", b"A key"), (b"v" + CLICK_ON_A_ROW, b"A click")]:
            session.press_unseen(slip, b"usual\r")
            session.read_until(warning + b" was ignored")
            session.go_on()


def check_settling(charges):
    """Returns whether each step is a cause."""
    settle_seven_groups()
    settle_three_causes_a_group_and_a_cause()

    decisions = saved("decisions")
    is_cause = [decision["group"]["trend"].split("_")[0] in EFFECTS for decision in decisions]
    assert is_cause == [False] * 7 + [True, True, True, False, True], decisions
    entries = [{"decided": decision} for decision in decisions]
    assert printed_bridge() == expected_bridge(charges, entries)
    return is_cause


def check_reopening(charges, is_cause):
    """Reopens the first cause and the first group, which later steps overlap."""
    earlier = step_amounts(printed_bridge())
    reopened = [is_cause.index(True), is_cause.index(False)]
    reopen_and_settle_one_more(len(earlier), reopened)
    type_behind_slips()

    bridge = printed_bridge()
    *kept, _added = step_amounts(bridge)
    assert kept == [amounts for at, amounts in enumerate(earlier) if at not in reopened]
    assert bridge == expected_bridge(charges, saved("entries"))


def main():
    charges = write_bills()
    is_cause = check_settling(charges)
    check_reopening(charges, is_cause)


main()
