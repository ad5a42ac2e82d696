#!/usr/bin/env python3
"""Checks that the built program leaves a terminal as it found it, and keeps its work when a shell
suspends it."""
import json, pathlib, signal, termios
from harness import CTRL_C, RESCUED, Editor, Terminal, move_to_empty_folder, read_plan

CLEAR_NAME, SUSPEND = "\x15", "\x1a"
PLAN = pathlib.Path("ship.json")


def new_small_ship():
    """Saves the ship that src/sketch.tests calls `shop_tee`, in an empty folder."""
    def square(*sides, **fittings):
        return {"exits": {side: "corridor" for side in sides}, **fittings}

    move_to_empty_folder()
    PLAN.write_text(json.dumps({"decks": [{"name": "Main", "squares": {
        "0,3": square("fore", destination="Shop", start={"name": "Gangway", "looking": "fore"}),
        "1,3": square("fore", "aft"),
        "2,2": square("starboard", destination="Bar"),
        "2,3": square("starboard", "aft", "port", signs={"aft": 4}),
        "2,4": square("port", destination="Gym"),
    }}]}))


def echoes_whole_lines(terminal):
    local_modes = terminal.modes()[3]
    return bool(local_modes & termios.ECHO and local_modes & termios.ICANON)


for how in ["q", CTRL_C, signal.SIGTERM]:
    new_small_ship()
    with Editor(PLAN) as editor:
        assert not echoes_whole_lines(editor)
        editor.stop(how)
        editor.wait_for_exit()
        assert echoes_whole_lines(editor) and editor.modes() == editor.first_modes

for command in ["fg", "kill %1"]:
    new_small_ship()
    with Terminal(["env", "HISTFILE=", "bash", "--norc", "-i"]) as shell:
        shell.type(f'"$PROGRAM" {PLAN}\r')
        shell.wait_for("guided")
        PLAN.write_text("someone else's")
        shell.type(f"d{CLEAR_NAME}Sickbay\r")
        shell.wait_for("● Sickbay")
        shell.type(SUSPEND)
        shell.wait_for("Stopped")
        shell.output = b""
        shell.type(f"{command}\r")
        if command == "fg":
            shell.wait_for("● Sickbay")
            shell.type("q")
        shell.wait_for(f"it's in {RESCUED}")
    assert read_plan(RESCUED)["decks"][0]["squares"]["0,3"]["destination"] == "Sickbay"
    assert PLAN.read_text() == "someone else's"
