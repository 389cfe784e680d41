#!/usr/bin/env python3
"""Prints "Both outcomes" to PDF in Chromium, and expects the sheets to say all that the screen does.

A page test can apply the print styles, but can't split the page into sheets.
"""
import base64
import fcntl
import functools
import http.server
import json
import os
import re
import shutil
import subprocess
import sys
import tempfile
import threading
import zlib

PAPERS = {"Letter": (8.5, 11), "A4": (8.27, 11.69)}  # In inches.


class Chromium:
    """One headless tab, which is driven by the DevTools protocol over a pair of pipes."""

    def __init__(self, program, profile):
        (its_input, to_it), (from_it, its_output) = os.pipe(), os.pipe()

        def place_pipes():
            moved = [fcntl.fcntl(end, fcntl.F_DUPFD, 10) for end in (its_input, its_output)]
            os.dup2(moved[0], 3)
            os.dup2(moved[1], 4)

        flags = ["--headless", "--no-sandbox", "--remote-debugging-pipe", f"--user-data-dir={profile}"]
        self.process = subprocess.Popen(
            [program, *flags], preexec_fn=place_pipes, close_fds=False, stderr=subprocess.DEVNULL
        )
        os.close(its_input)
        os.close(its_output)
        self.commands, self.answers = open(to_it, "wb"), open(from_it, "rb")
        self.unread, self.calls, self.session = b"", 0, {}
        tab = self.call("Target.createTarget", url="about:blank")
        self.session = self.call("Target.attachToTarget", **tab, flatten=True)
        self.call("Page.enable")

    def call(self, method, **params):
        self.calls += 1
        command = {"id": self.calls, "method": method, "params": params, **self.session}
        self.commands.write(json.dumps(command).encode() + b"\0")
        self.commands.flush()
        answer = self.wait_for(lambda message: message.get("id") == self.calls)
        assert "error" not in answer and "exceptionDetails" not in answer["result"], answer
        return answer["result"]

    def wait_for(self, is_wanted):
        while True:
            while b"\0" not in self.unread:
                more = self.answers.read1()
                assert more, "Chromium has stopped"
                self.unread += more
            text, self.unread = self.unread.split(b"\0", 1)
            if is_wanted(message := json.loads(text)):
                return message

    def visit(self, address):
        self.call("Page.navigate", url=address)
        self.wait_for(lambda message: message.get("method") == "Page.loadEventFired")

    def evaluate(self, code):
        answer = self.call("Runtime.evaluate", expression=code, awaitPromise=True, returnByValue=True)
        return answer["result"].get("value")

    def click(self, label):
        self.evaluate(f"""(async () => {{
          const name = control => control.getAttribute("aria-label") ?? control.textContent.trim();
          for (let tries = 0; tries < 500; tries++) {{
            await new Promise(resume => setTimeout(resume, 20));
            const controls = [...document.querySelectorAll("button, input, [role=menuitem]")];
            const found = controls.find(control => name(control) === {json.dumps(label)});
            if (found) {{
              found.click();
              return new Promise(requestAnimationFrame);
            }}
          }}
          throw new Error("no such control");
        }})()""")

    def print(self, paper):
        width, height = PAPERS[paper]
        return base64.b64decode(self.call("Page.printToPDF", paperWidth=width, paperHeight=height)["data"])

    def close(self):
        self.commands.close()  # Chromium quits when its pipe is closed.
        self.process.wait(timeout=60)


def columns_of(pdf):
    """The text in the left and the right half of the sheets, in the order drawn, without spaces.

    This reads only what Chromium writes. Text that's cut off is left out, even if it's in the file.
    """
    objects = dict(re.findall(rb"(\d+) 0 obj\n(.*?)\nendobj", pdf, re.S))

    def linked(body, key):
        return objects[re.search(rb"/%s (\d+) 0 R" % key, body)[1]]

    def stream(body):
        return zlib.decompressobj().decompress(body.split(b"stream\n", 1)[1]).decode("latin-1")

    def letters_of(font):
        table, letters = stream(linked(font, b"ToUnicode")), {}
        for block in re.findall(r"beginbfchar(.*?)endbfchar", table, re.S):
            for glyph, text in re.findall(r"<(\w+)> <(\w+)>", block):
                letters[int(glyph, 16)] = bytes.fromhex(text).decode("utf-16-be")
        for block in re.findall(r"beginbfrange(.*?)endbfrange", table, re.S):
            for low, high, first in re.findall(r"<(\w+)> <(\w+)> <(\w+)>", block):
                for glyph in range(int(low, 16), int(high, 16) + 1):
                    letters[glyph] = chr(int(first, 16) + glyph - int(low, 16))
        return letters

    columns = ["", ""]
    for page in (body for body in objects.values() if re.search(rb"/Type /Page\b", body)):
        fonts = {f"/{name.decode()}": objects[at] for name, at in re.findall(rb"/(F\d+) (\d+) 0 R", page)}
        width, height = map(float, re.search(rb"/MediaBox \[0 0 (\S+) (\S+)\]", page).groups())

        # Nothing is rotated, so each axis has just a scale and a shift.
        x_scale, y_scale, x_shift, y_shift, bottom, top = 1, 1, 0, 0, 0, height
        saved, heights = [], []
        for line in stream(linked(page, b"Contents")).splitlines():
            *operands, word = line.split()
            if word == "q":
                saved.append((x_scale, y_scale, x_shift, y_shift, bottom, top))
            elif word == "Q":
                x_scale, y_scale, x_shift, y_shift, bottom, top = saved.pop()
            elif word == "cm":
                a, _, _, d, e, f = map(float, operands)
                x_shift, y_shift = x_shift + e * x_scale, y_shift + f * y_scale
                x_scale, y_scale = x_scale * a, y_scale * d
            elif word == "re":
                _, low, _, rise = map(float, operands)
                heights = [low, low + rise]
            elif word == "m":
                heights = [float(operands[-1])]
            elif word in ("l", "c"):
                heights.append(float(operands[-1]))
            elif word == "n":  # The path that was just traced clips what follows.
                edges = [y_shift + edge * y_scale for edge in heights]
                bottom, top = max(bottom, min(edges)), min(top, max(edges))
            elif word == "Tf":
                font, size = fonts[operands[0]], float(operands[1]) * abs(y_scale)
                letters, digits = letters_of(font), 4 if b"/Type0" in font else 2
            elif word == "Tm":
                x, y = x_shift + float(operands[4]) * x_scale, y_shift + float(operands[5]) * y_scale
            elif word == "Tj" and bottom <= y and y + 0.7 * size <= top:
                for glyph in re.findall(r"\w{%d}" % digits, operands[-1]):
                    columns[x > width / 2] += letters[int(glyph, 16)]
    return [squeezed(column) for column in columns]


def squeezed(text):
    return "".join(text.split())


# What each outcome says on the screen. Chromium draws a point's number after its words.
ON_SCREEN = """[...document.querySelectorAll(".account")].map(account => {
  const texts = (parent, selector) => [...parent.querySelectorAll(selector)].map(part => part.textContent);
  const points = [...account.querySelectorAll("li")].map(point => texts(point, ".point, .parting").join(""));
  return { heading: texts(account, "header, .habits").join(""), points };
})"""

EXAMPLES = [
    "The lost reply",
    "The double click",
    "Notifications out of order",
    "The slow request",
    "The silent bank",
    "The changed cart",
    "The lost refund",
]

# Where the sheets break depends on the length, so these run from one sheet to several. With a key
# it's the left column that's longer, and with refunds the right.
CASES = [(example, 0, "Do nothing" if example == "The lost refund" else "Refund it") for example in EXAMPLES] + [
    ("A new exchange", clicks, change) for clicks in range(1, 6) for change in ["Refund it", "One key for the whole order"]
]

LAST_POINTS = {
    ("The slow request", 0, "Refund it"): (13, "The reply to R1 tells the shop that ch_2 is refunded."),
    ("A new exchange", 5, "Refund it"): (39, "The reply to R5 tells the shop that ch_6 is refunded."),
}


def explain(browser, address, example, more_clicks, change):
    browser.visit("about:blank")
    browser.visit(address)
    clicks = ["Customer clicks Pay again"] * more_clicks
    for label in ["Open a case", example, *clicks, "With a change", change, "Both outcomes"]:
        browser.click(label)
    return browser.evaluate(ON_SCREEN)


def faults(browser, address):
    for case in CASES:
        accounts = explain(browser, address, *case)
        if case in LAST_POINTS:
            points = accounts[1]["points"]
            assert (len(points), points[-1]) == LAST_POINTS[case], points
        for paper in PAPERS:
            for account, column in zip(accounts, columns_of(browser.print(paper)), strict=True):
                points = [f"{point}{number}" for number, point in enumerate(account["points"], 1)]
                if not column.endswith(squeezed(account["heading"] + "".join(points))):
                    yield f"{case} on {paper} isn't printed as it's shown. A column ends: {column[-50:]}"


class QuietHandler(http.server.SimpleHTTPRequestHandler):
    def log_message(self, *_):
        pass


def main():
    names = [os.environ.get("CHROME_PATH"), os.environ.get("CHROME"), "chromium", "google-chrome"]
    program = next(filter(None, (shutil.which(name) for name in names if name)), None)
    assert program, "Chromium wasn't found on PATH, or by CHROME_PATH"
    handler = functools.partial(QuietHandler, directory=os.environ["SITE"])
    server = http.server.ThreadingHTTPServer(("127.0.0.1", 0), handler)
    with tempfile.TemporaryDirectory(ignore_cleanup_errors=True) as profile:
        browser = Chromium(program, profile)
        threading.Thread(target=server.serve_forever, daemon=True).start()
        try:
            found = list(faults(browser, f"http://127.0.0.1:{server.server_port}"))
        finally:
            browser.close()
    sys.exit("\n".join(found) or 0)


if __name__ == "__main__":
    main()
