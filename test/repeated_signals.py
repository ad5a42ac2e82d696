#!/usr/bin/env python3
"""Sends Ctrl-C and signals to the built program while it's ending, with unsaved work on the
liner."""
import contextlib, signal, time
from harness import LEFT, RESCUED, check_sickbay, unsaved_sickbay

SCREEN_CLOSES = "\x1b[?1049l"


def send(editor, stop):
    if stop == "Ctrl-C":
        with contextlib.suppress(OSError):  # The program may have just ended.
            editor.type("\x03")
    else:
        editor.process.send_signal(stop)


def repeat_until_it_ends(editor, stops, pause):
    end = time.monotonic() + 60
    while editor.process.poll() is None and time.monotonic() < end:
        send(editor, stops[0])
        stops = stops[1:] + stops[:1]
        editor.watch(pause)


def check_ending(editor, has_second_copy):
    editor.wait_for_exit()
    check_sickbay(has_second_copy)
    assert (f"it's in {RESCUED}".encode() in editor.output) == has_second_copy, "it didn't say where"


for has_second_copy in [True, False]:
    for stop in ["Ctrl-C", signal.SIGTERM, signal.SIGHUP]:
        with unsaved_sickbay(has_second_copy) as editor:
            editor.type("q")
            editor.wait_for(SCREEN_CLOSES)
            time.sleep(0.002)
            send(editor, stop)
            check_ending(editor, has_second_copy)

with unsaved_sickbay(True) as editor:
    editor.type(" " + LEFT * 5)
    repeat_until_it_ends(editor, ["Ctrl-C"], 1 / 30)
    check_ending(editor, True)
