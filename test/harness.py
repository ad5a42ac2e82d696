"""What the scripts share: a ship the size of the largest liners, and the built program on a
terminal of its own."""
import contextlib, fcntl, json, os, pty, random, select, signal, struct, subprocess, tempfile
import termios, time

PROGRAM = os.environ["PROGRAM"]
FIRST_FOLDER = os.getcwd()
RESCUED = "unsaved-plans/1.json"
LEFT, UP, CTRL_C = "\x1b[D", "\x1b[A", "\x03"
DECKS, LENGTH, BEAM = 18, 120, 12
STEPS = {"fore": (1, 0), "starboard": (0, 1), "aft": (-1, 0), "port": (0, -1)}
SIDES = {step: side for side, step in STEPS.items()}


def build_liner():
    """Returns the squares, by (deck, x, y)."""
    squares = {}

    def open_side(spot, side, kind):
        squares.setdefault(spot, {"exits": {}})["exits"][side] = kind

    def corridor(deck, x, y, side):
        dx, dy = STEPS[side]
        open_side((deck, x, y), side, "corridor")
        open_side((deck, x + dx, y + dy), SIDES[-dx, -dy], "corridor")

    for deck in range(DECKS):
        for x in range(LENGTH):
            corridor(deck, x, 0, "fore")
            corridor(deck, x, BEAM, "fore")
        for x in range(0, LENGTH + 1, 10):
            for y in range(BEAM):
                corridor(deck, x, y, "starboard")
        for x in range(0, LENGTH + 1, 30):
            open_side((deck, x, BEAM // 2), "fore", "stairs")

    rng = random.Random(1)
    for number, spot in enumerate(rng.sample(sorted(squares), 100)):
        squares[spot]["destination"] = f"Room {number}"
    for number, spot in enumerate(rng.sample(sorted(squares), 100)):
        squares[spot]["start"] = {"name": f"Cabin {number}", "looking": rng.choice(list(STEPS))}
    for square in squares.values():
        if len(square["exits"]) > 2:
            square["signs"] = {side: rng.randint(1, 9) for side in square["exits"]}
    return squares


def save_liner(squares, groups={}):
    decks = [{"name": f"D{deck}",
              "squares": {f"{x},{y}": square
                          for (on, x, y), square in squares.items() if on == deck}}
             for deck in range(DECKS)]
    with open("liner.json", "w") as plan:
        json.dump({"decks": decks, "groups": {room.lower(): groups[room] for room in groups}}, plan)


def read_plan(path):
    with open(path) as plan:
        return json.load(plan)


def attach_terminal():
    """Runs in the child, and sets it up as a shell would."""
    fcntl.ioctl(0, termios.TIOCSCTTY, 0)
    for kind in [signal.SIGINT, signal.SIGQUIT, signal.SIGHUP, signal.SIGTSTP]:
        signal.signal(kind, signal.SIG_DFL)


class Terminal:
    """A command on a terminal of its own, for a `with` block. `output` is all that has been read
    from the terminal, and `first_modes` is how that was set before the command began."""

    def __init__(self, command, columns=80, rows=24):
        self.terminal, other_end = pty.openpty()
        fcntl.ioctl(self.terminal, termios.TIOCSWINSZ, struct.pack("HHHH", rows, columns, 0, 0))
        self.first_modes = self.modes()
        self.process = subprocess.Popen(
            command, stdin=other_end, stdout=other_end, stderr=other_end,
            start_new_session=True, preexec_fn=attach_terminal)
        os.close(other_end)
        self.output = b""

    def __enter__(self):
        return self

    def __exit__(self, *_):
        self.process.kill()
        self.process.wait()
        self.close_terminal()

    def modes(self):
        return termios.tcgetattr(self.terminal)

    def close_terminal(self):
        if self.terminal is not None:
            os.close(self.terminal)
        self.terminal = None

    def type(self, keys):
        os.write(self.terminal, keys.encode())

    def stop(self, how):
        """`how` is a signal, "close" to close the terminal, or a key to type."""
        if how == "close":
            self.close_terminal()
        elif isinstance(how, str):
            with contextlib.suppress(OSError):  # The program may have just ended.
                self.type(how)
        else:
            self.process.send_signal(how)

    def read(self, timeout):
        """Returns whether there was any output."""
        if self.terminal is None:
            time.sleep(timeout)
        elif select.select([self.terminal], [], [], timeout)[0]:
            try:
                self.output += os.read(self.terminal, 65536)
                return True
            except OSError:  # The program has ended.
                time.sleep(timeout)
        return False

    def watch(self, seconds):
        end = time.monotonic() + seconds
        while (left := end - time.monotonic()) > 0:
            self.read(left)

    def wait_for(self, text):
        end = time.monotonic() + 30
        while text.encode() not in self.output:
            assert time.monotonic() < end, f"it didn't show {text}"
            self.read(0.1)

    def wait_for_exit(self):
        end = time.monotonic() + 60
        while self.process.poll() is None:
            assert time.monotonic() < end, "it didn't end"
            self.read(0.01)
        while self.read(0):
            pass
        return self.process.returncode


class Editor(Terminal):
    """The program with a plan open."""

    def __init__(self, plan="liner.json", **size):
        super().__init__([PROGRAM, plan], **size)

    def __enter__(self):
        self.wait_for("guided")
        return self


def move_to_empty_folder():
    os.chdir(tempfile.mkdtemp(dir=FIRST_FOLDER))


def new_liner(squares):
    move_to_empty_folder()
    save_liner(squares)


@contextlib.contextmanager
def unsaved_sickbay(has_second_copy):
    """Gives an editor of a new liner that has just shown Sickbay. If there's a second copy, that
    has saved Other first, and the editor says "Not saved"."""
    new_liner(build_liner())
    with Editor() as editor:
        if has_second_copy:
            with Editor() as second:
                second.type("dOther\rq")
                assert second.wait_for_exit() == 0
        editor.type("dSickbay\r")
        editor.wait_for("Not saved" if has_second_copy else "● Sickbay")
        yield editor


def check_sickbay(has_second_copy):
    """Checks that Sickbay is in the file where it belongs, and returns that plan."""
    def first_door(path):
        assert os.path.exists(path), f"there's no {path}"
        return read_plan(path)["decks"][0]["squares"]["0,0"].get("destination")

    path = RESCUED if has_second_copy else "liner.json"
    assert first_door(path) == "Sickbay", f"Sickbay isn't in {path}"
    assert first_door("liner.json") == "Other" if has_second_copy else not os.path.exists(RESCUED)
    return read_plan(path)
