#!/usr/bin/env python3
"""Types into the built program while it's still drawing a corridor on the liner."""
from harness import LEFT, UP, Editor, build_liner, new_liner, read_plan


def decks_after(squares, repeats, keys):
    """Holds ↑ on the second deck, types the keys without waiting for the screen, and quits."""
    new_liner(squares)
    with Editor() as editor:
        editor.type("] ")
        for _ in range(repeats):
            editor.type(UP)
            editor.watch(1 / 30)
        for key in keys + ["q"]:
            editor.watch(0.3)
            editor.type(key)
        assert editor.wait_for_exit() == 0
    return read_plan("liner.json")["decks"]


# The name shows where the cursor ended up, and that no corridor came with it.
liner = build_liner()
decks = decks_after(liner, 20, ["\x1b", "[", LEFT, LEFT, LEFT, "dHere\r"])
assert "0,-20" in decks[1]["squares"]
assert not any("-1,-20" in deck["squares"] for deck in decks), "it kept drawing"
assert decks[0]["squares"]["-3,-20"]["destination"] == "Here"

# Esc, [ and B are the very bytes of ↓. With this many destinations, all three come during one edit.
for number, spot in enumerate(sorted(liner)[::5]):
    liner[spot]["destination"] = f"Cabin {number}"
decks = decks_after(liner, 1, ["\x1b", "[", "B", "Sun\r"])
assert [deck["name"] for deck in decks[:3]] == ["Sun", "D0", "D1"], "no deck was added"
