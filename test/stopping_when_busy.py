#!/usr/bin/env python3
"""Stops the built program while it has unsaved work on the liner, and many keys still to act on."""
import random, re, signal, time
from harness import LEFT, check_sickbay, unsaved_sickbay

for has_second_copy in [True, False]:
    for how in ["close", signal.SIGTERM]:
        with unsaved_sickbay(has_second_copy) as editor:
            editor.type(" " + LEFT * 100)
            editor.watch(1)
            stopped = time.monotonic()
            editor.stop(how)
            editor.wait_for_exit()
            check_sickbay(has_second_copy)
            assert time.monotonic() < stopped + 5, "it waited for the keys"

# However it's stopped, and whatever is waiting, all of the corridor that has been shown is kept.
rng = random.Random(1)
for how in ["close", signal.SIGHUP, signal.SIGINT, signal.SIGQUIT, signal.SIGUSR2, signal.SIGALRM]:
    has_second_copy = rng.choice([True, False])
    with unsaved_sickbay(has_second_copy) as editor:
        editor.type(" h")
        editor.wait_for("Square -1,0")
        editor.type("".join(rng.choices([LEFT, "h", "hdBar\r", "hs\r"], k=rng.randint(100, 600))))
        editor.watch(rng.random())
        stopped = time.monotonic()
        editor.stop(how)
        editor.wait_for_exit()
        squares = check_sickbay(has_second_copy)["decks"][0]["squares"]
        shown = [int(x) for x in re.findall(rb"Square (-\d+),0", editor.output)]
        assert all(f"{x},0" in squares for x in range(min(shown), 0)), "some corridor is lost"
        assert time.monotonic() < stopped + 5, "it waited for the keys"

# A terminal that has stopped taking output holds up neither the rescue nor the end.
with unsaved_sickbay(True) as editor:
    for key in "lh" * 200:
        editor.type(key)
        time.sleep(0.005)
    editor.stop(signal.SIGTERM)
    editor.process.wait(30)
    check_sickbay(True)
