#!/usr/bin/env python3
"""Stops the built program while it has unsaved work on the liner, and many keys still to act on."""
import signal, time
from harness import LEFT, check_sickbay, unsaved_sickbay


def stop(editor, how):
    if how == "close":
        editor.close_terminal()
    else:
        editor.process.send_signal(how)


for has_second_copy in [True, False]:
    for how in ["close", signal.SIGTERM]:
        with unsaved_sickbay(has_second_copy) as editor:
            editor.type(" " + LEFT * 100)
            editor.watch(1)
            stopped = time.monotonic()
            stop(editor, how)
            editor.wait_for_exit()
            check_sickbay(has_second_copy)
            assert time.monotonic() < stopped + 5, "it waited for the keys"
