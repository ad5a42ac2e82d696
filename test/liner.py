#!/usr/bin/env python3
"""Runs the built program on a ship the size of the largest liners, and checks its exported
wording against a search of this script's own. Then it times an edit on a terminal. It does both
without groups, and then with them."""
import heapq, re, subprocess, time
from harness import DECKS, LENGTH, PROGRAM, SIDES, STEPS, Editor, build_liner, read_plan, save_liner

FACING = {"forward": "fore", "to starboard": "starboard", "aft": "aft", "to port": "port"}


def moves(squares, spot):
    """Returns where each way leads and how long it is, by its direction and the deck it names."""
    deck, x, y = spot
    found = {}
    for side, kind in squares[spot]["exits"].items():
        dx, dy = STEPS[side]
        if kind == "corridor":
            found[(dx, dy), None] = ((deck, x + dx, y + dy), 1)
        else:
            for other in set(range(DECKS)) - {deck}:
                found[(dx, dy), other] = ((other, x, y), 1 + 3 * abs(other - deck))
    return found


def distances(ways, door):
    found, queue = {}, [(0, door)]
    while queue:
        distance, spot = heapq.heappop(queue)
        if spot not in found:
            found[spot] = distance
            for to, length in ways[spot].values():
                if to not in found:
                    heapq.heappush(queue, (distance + length, to))
    return found


def zones(squares):
    """Returns each destination's group, which goes by its third of the ship and its decks."""
    return {square["destination"]: f"Zone {x * 3 // (LENGTH + 1)}{deck * 3 // DECKS}"
            for (deck, x, _), square in squares.items() if "destination" in square}


def check_wording(squares, groups, wording):
    """Returns how many groups' lines there are."""
    ways = {spot: moves(squares, spot) for spot in squares}
    doors = {square["destination"]: spot
             for spot, square in squares.items() if "destination" in square}
    remaining = {room: distances(ways, door) for room, door in doors.items()}
    signs, *directory = wording.split("\nGroup ")
    assert directory == [
        f"{group}:\n" + "".join(f"  {room} (D{doors[room][0]})\n"
                                for room in sorted(groups) if groups[room] == group)
        for group in sorted(set(groups.values()))]
    signs = signs.split("\n\n")[1:]
    assert len(signs) == sum(len(square.get("signs", {})) for square in squares.values())
    for sign in signs:
        heading, *lines = sign.splitlines()
        deck, x, y, facing = re.match(r"D(\d+), square (\d+),(\d+), facing (.*), ", heading).groups()
        spot = (int(deck), int(x), int(y))
        dx, dy = STEPS[FACING[facing]]
        turns = {"↑": (-dx, -dy), "↓": (dx, dy), "←": (-dy, dx), "→": (dy, -dx)}
        named = re.findall(r"Room \d+", sign)

        # No shortest walk turns back, so only one that sets out facing the sign follows a ↓.
        is_faced_at_start = squares[spot].get("start", {}).get("looking") == SIDES[turns["↑"]]
        for room in re.findall(r"↓ (Room \d+)", sign):
            assert is_faced_at_start or groups.get(room) in re.findall(r"Zone \d+", sign), sign

        # A sign has room to spare only if all that it doesn't name lies behind its reader.
        line_count = squares[spot]["signs"][FACING[facing]]
        assert len(lines) <= line_count, sign
        if len(lines) < line_count:
            assert not is_faced_at_start, sign
            for room in doors.keys() - named:
                assert doors[room] == spot or any(
                    step == turns["↓"] and remaining[room][to] + length == remaining[room][spot]
                    for (step, _), (to, length) in ways[spot].items()), sign

        for line in lines:
            arrow, name, climb, level, by_stairs = re.fullmatch(
                r"  (.) (\w+ \d+)(?: \((up|down) to D(\d+)\)|( \(by stairs\)))?", line).groups()
            rooms = [name] if name in doors else [
                room for room in groups
                if groups[room] == name and room not in named and doors[room] != spot]
            assert rooms, sign
            for room in rooms:
                landing = doors[room][0] if by_stairs else int(level) if level else None
                to, length = ways[spot][turns[arrow], landing]
                assert remaining[room][to] + length == remaining[room][spot], sign
                assert by_stairs or climb == (
                    None if to[0] == spot[0] else "up" if to[0] > spot[0] else "down")
    return sum(sign.count("Zone") for sign in signs)


def time_an_edit():
    with Editor(columns=200, rows=50) as editor:
        started = time.monotonic()
        editor.type("X")
        editor.wait_for("Removed")
        print(f"an edit took {time.monotonic() - started:.2f} s")
        editor.type("q")
        assert editor.wait_for_exit() == 0 and time.monotonic() < started + 30
    assert len(read_plan("liner.json")["decks"]) == DECKS - 1


squares = build_liner()
guided = []
for groups in [{}, zones(squares)]:
    save_liner(squares, groups)
    wording = subprocess.check_output([PROGRAM, "liner.json", "--print"], encoding="utf-8")
    assert (check_wording(squares, groups, wording) > 0) == bool(groups)
    guided.append(int(re.search(r"(\d+) of [\d,]+ walks guided", wording).group(1)))
    print(f"with {len(groups)} destinations in groups, {guided[-1]} walks are guided")
    time_an_edit()
assert guided[0] < guided[1]
