#!/usr/bin/env python3
"""Sends Ctrl-C and signals to the built program while it's ending, with unsaved work on the
liner."""
import json, random, signal, time
from harness import CTRL_C, LEFT, RESCUED, build_liner, check_sickbay, unsaved_sickbay

SCREEN_CLOSES = "\x1b[?1049l"


def repeat_until_it_ends(editor, stops, pause):
    end = time.monotonic() + 60
    while editor.process.poll() is None and time.monotonic() < end:
        editor.stop(stops[0])
        stops = stops[1:] + stops[:1]
        editor.watch(pause)


def check_ending(editor, has_second_copy):
    editor.wait_for_exit()
    check_sickbay(has_second_copy)
    assert (f"it's in {RESCUED}".encode() in editor.output) == has_second_copy, "it didn't say where"


for has_second_copy in [True, False]:
    for stop in [CTRL_C, signal.SIGTERM, signal.SIGHUP]:
        with unsaved_sickbay(has_second_copy) as editor:
            editor.type("q")
            editor.wait_for(SCREEN_CLOSES)
            time.sleep(0.002)
            editor.stop(stop)
            check_ending(editor, has_second_copy)

with unsaved_sickbay(True) as editor:
    editor.type(" " + LEFT * 5)
    repeat_until_it_ends(editor, [CTRL_C], 1 / 30)
    check_ending(editor, True)

# Any mix of them may come, as fast as they can be sent, while it's still busy with an edit.
rng = random.Random(1)
STOPS = [CTRL_C, signal.SIGINT, signal.SIGTERM, signal.SIGHUP, signal.SIGQUIT, signal.SIGUSR1]
for _ in range(6):
    has_second_copy = rng.choice([True, False])
    with unsaved_sickbay(has_second_copy) as editor:
        editor.type(" " + LEFT * rng.randint(0, 5))
        editor.watch(0.05)
        repeat_until_it_ends(editor, rng.sample(STOPS, rng.randint(1, 6)), rng.choice([1e-4, 0.03]))
        check_ending(editor, has_second_copy)

# With nowhere to rescue to, the whole plan is printed, even on a slow terminal with Ctrl-C held.
with unsaved_sickbay(True) as editor:
    open("unsaved-plans", "w").close()
    editor.type("q")
    editor.wait_for(SCREEN_CLOSES)
    for _ in range(30):
        editor.stop(CTRL_C)
        time.sleep(1 / 30)
        editor.read(0)
    editor.wait_for_exit()
    printed = editor.output.decode().split(SCREEN_CLOSES)[-1]
    plan, _ = json.JSONDecoder().raw_decode(printed, printed.index("{"))
    assert plan["decks"][0]["squares"]["0,0"]["destination"] == "Sickbay"
    assert sum(len(deck["squares"]) for deck in plan["decks"]) == len(build_liner())
