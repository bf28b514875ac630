#!/usr/bin/env python3
"""Runs the built program, $PROGRAM, at a record holder's size, and prints how long each part took."""
import fcntl
import os
import pty
import random
import select
import struct
import subprocess
import termios
import time

PROGRAM = os.environ["PROGRAM"]
SOUNDS = "S T N M R L SH K F P".split()
random.seed(1)


class Session:
    def __init__(self):
        self.keyboard, terminal = pty.openpty()
        fcntl.ioctl(terminal, termios.TIOCSWINSZ, struct.pack("4H", 24, 80, 0, 0))
        os.set_blocking(self.keyboard, False)
        self.program = subprocess.Popen([PROGRAM], stdin=terminal, stdout=terminal)
        os.close(terminal)

    def press(self, what, keys, expected):
        """Types the keys, and then has the whole screen redrawn until it shows the text."""
        began = time.monotonic()
        unsent, screen = keys.encode() + b"\x0c", b""
        while unsent or expected.encode() not in screen:
            assert time.monotonic() - began < 120, (what, screen[-2000:])
            writers = [self.keyboard] if unsent else []
            readable, writable, _ = select.select([self.keyboard], writers, [], 1)
            if readable:
                screen = screen[-10_000:] + os.read(self.keyboard, 1 << 16)
            if writable:
                unsent = unsent[os.write(self.keyboard, unsent):]
        print(f"{what}: {time.monotonic() - began:.2f} s")

    def quit(self):
        os.write(self.keyboard, b"\x1bq")
        os.set_blocking(self.keyboard, True)
        try:
            while os.read(self.keyboard, 1 << 16):
                pass
        except OSError:
            pass  # On Linux, this is how a read says that the program has closed the terminal.
        assert self.program.wait() == 0


def random_digits(count):
    return "".join(random.choices("0123456789", k=count))


def paste(text):
    return f"\x1b[200~{text}\x1b[201~"


os.environ["XDG_DATA_HOME"] = os.path.abspath("data")

# A list as large as a pronouncing dictionary. Each word is named after its digits.
codes = [f"{code:03}" for code in range(1000)] + list("0123456789")
extra = [random_digits(random.randint(2, 12)) for _ in range(135_000)]
with open("list.txt", "w") as file:
    for name, code in [(f"w{c}", c) for c in codes] + [(f"x{i}", c) for i, c in enumerate(extra)]:
        print(name, *(f"{SOUNDS[int(digit)]} AH0" for digit in code), file=file)
imported = subprocess.run([PROGRAM, "import", "list.txt"], capture_output=True, text=True)
assert imported.stdout == "Imported 136,010 words.\n", imported

session = Session()
session.press("start", "", "New number")
number = "00" + random_digits(598)
groups = [number[at:at + 3] for at in range(0, len(number), 3)]
words = "".join(f"w{group} " for group in groups)
session.press("cover 600 digits", paste(number) + "\r" + words, "Complete.")
session.press("recall the words", "\x12" + words, "You recalled 200 of 200.")
groups[150] = "9999"
session.press("recall the digits", "d" + " ".join(groups) + " ", "You recalled 199 of 200.")

session.press("open 100,000 digits", "\x1bn" + paste(random_digits(100_000)) + "\r", "100,000 digits")
session.press("place 10 words", "\r" * 10 + "zzz", '"zzz" isn\'t in the list')
session.press("clear the word", "\x7f" * 3, "The rest can be finished")
session.quit()

session = Session()
session.press("start again", "", "100,000")
session.press("find the weakest link", "\r", f"weakest: w{number[450:453]}")
session.quit()

session = Session()
session.press("start to add a word", "", "100,000")
session.press("open another number", "n" + paste("841" + random_digits(99_997)) + "\r", "100,000 digits")
session.press("give a word's sounds", "frodo\x0ef r d", "the chain can then be finished")
session.press("add and place it", "\r", "99,997 digits")
session.quit()

session = Session()
session.press("start to change a number", "", "100,000")
session.press("open the form on 100,000 digits", "\x1b[Fc", "Change number")
session.press("type 20 digits in front", "\x1b[H" + "12345" * 4, "12345" * 4 + "841")
session.press("save the change", "\r", "100,017 digits to cover")
session.press("add to the start of 200 words", "\x1b\x1b[Hc\x1b[H777\r", "3 digits to cover")
session.press("complete them, and reopen", "w777\r\x1b\r", f"weakest: w{number[450:453]}")
session.quit()

session = Session()
session.press("start to drop a word", "", "100,000")
session.press("ask about 100,000 digits", "\x1b[Fc5\x1b[H5\r", "1 word would be lost")
session.press("go back to the form", "\x1b", "Change number")
session.press("ask about 201 words", "\x1b\x1b[Hc\x155\r", "201 words would be lost")
session.press("drop them", "y", "1 digit to cover")
session.quit()

# The whole dictionary as words of my own, on top of itself.
began = time.monotonic()
added = subprocess.run([PROGRAM, "add", "list.txt"], capture_output=True, text=True)
assert added.stdout == "Added 136,010 words.\n", added
mine = subprocess.run([PROGRAM, "mine"], capture_output=True, text=True).stdout
assert mine.startswith("frodo F R D\nw000 S S S\n") and mine.count("\n") == 136_011
print(f"add and print 136,010 words: {time.monotonic() - began:.2f} s")

session = Session()
session.press("start with them", "", "100,000")
session.press("delete the last", "m\x1b[Fxy", "136,010 words")
session.press("open a chain", "\x1b\x1b[F\r\x1b[H\x1b[C", "Replace with")
session.press("give a word's sounds", "freud\x0ef r d", "the chain can then be finished")
session.press("add and place it", "\r", "Word:")
session.press("type 20 letters", "z" * 20, "z" * 20 + '"')
session.press("clear the word", "\x7f" * 20, "The rest can be finished")
session.quit()

session = Session()
session.press("start, to lose the folder", "", "100,000")
os.rename("data", "moved")
session.press("add a number without it", "n841\r", "3 digits to cover")
session.quit()
mine = subprocess.run([PROGRAM, "mine"], capture_output=True, text=True).stdout
assert mine.count("\n") == 136_011 and os.listdir("data/chain") == ["notebook"]
