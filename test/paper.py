"""Has Chromium print a screen on A4, and reads the text back from the PDF."""
import base64
import json
import os
import re
import shutil
import socket
import subprocess
import time
import zlib
from contextlib import contextmanager

CHROMIUM = shutil.which("chromium") or shutil.which("chromium-browser")


class Tab:
    """It speaks the DevTools protocol, in which each message ends with a zero byte."""

    def __init__(self, pipe):
        self.pipe, self.unread, self.session = pipe, b"", {}
        target = self.send("Target.createTarget", url="about:blank")
        self.session = self.send("Target.attachToTarget", **target, flatten=True)

    def send(self, method, **params):
        request = {"id": 1, "method": method, "params": params} | self.session
        self.pipe.sendall(json.dumps(request).encode() + b"\0")
        while True:
            while b"\0" not in self.unread:
                received = self.pipe.recv(1 << 20)
                assert received, "Chromium has stopped."
                self.unread += received
            message, self.unread = self.unread.split(b"\0", 1)
            if "id" in (reply := json.loads(message)):
                assert "result" in reply, reply
                return reply["result"]

    def evaluate(self, script):
        return self.send("Runtime.evaluate", expression=script, returnByValue=True)["result"].get("value")

    def texts(self, selector):
        return self.evaluate(f"[...document.querySelectorAll({selector!r})].map(it => it.textContent)")

    def visit(self, path, awaited):
        """Waits until something matches the selector `awaited`."""
        self.send("Page.navigate", url=os.environ["URL"] + path)
        for _ in range(600):
            if self.texts(awaited):
                return
            time.sleep(0.1)
        raise TimeoutError(f"{path} never had {awaited}.")

    def printed(self, is_landscape):
        """Returns each page's pieces of text. A word that's broken over lines is in several."""
        reply = self.send("Page.printToPDF", paperWidth=8.27, paperHeight=11.69, landscape=is_landscape)
        return pages_of(base64.b64decode(reply["data"]))


@contextmanager
def narrow_tab(client):
    """Gives a tab as wide as a phone's, in which the client's user is signed in."""
    ours, theirs = socket.socketpair()
    ours.settimeout(120)
    flags = ["--headless", "--remote-debugging-pipe", "--disable-background-networking"]
    flags += ["--no-sandbox"] if os.environ.get("STET_NO_BROWSER_SANDBOX") else []
    chromium = subprocess.Popen(
        ["sh", "-c", 'exec "$@" 3<&0 4<&0', "sh", CHROMIUM, "--user-data-dir=profile", *flags],
        stdin=theirs,
        stderr=subprocess.DEVNULL,
    )
    theirs.close()
    try:
        tab = Tab(ours)
        tab.send("Emulation.setDeviceMetricsOverride", width=390, height=800, deviceScaleFactor=1, mobile=False)
        for name, value in (cookie.split("=", 1) for cookie in client.cookie.split("; ")):
            tab.send("Network.setCookie", name=name, value=value, url=os.environ["URL"])
        yield tab
    finally:
        chromium.terminate()
        chromium.wait()


def pages_of(pdf):
    """This reads only the kind of PDF that Chromium writes."""
    objects = dict(re.findall(r"(\d+) 0 obj\n(.*?)\nendobj", pdf.decode("latin-1"), re.S))

    def stream(owner, key):
        head, body = objects[re.search(rf"/{key} (\d+)", owner)[1]].split("stream\n", 1)
        return zlib.decompress(body.encode("latin-1")).decode("latin-1") if "/Filter" in head else body

    def letters(font):
        table = stream(objects[font], "ToUnicode").split("endcodespacerange")[1]
        found = {}
        for first, last, text in re.findall(r"^<(\w+)> (?:<(\w+)> )?<(\w+)>$", table, re.M):
            start = bytes.fromhex(text).decode("utf-16-be")
            for n in range(int(last or first, 16) - int(first, 16) + 1):
                found[int(first, 16) + n] = start[:-1] + chr(ord(start[-1]) + n)
        return found

    def pieces(page):
        fonts = {name: letters(font) for name, font in re.findall(r"/(F\d+) (\d+) 0 R", page)}
        for font, body in re.findall(r"/(F\d+) [\d.]+ Tf\n(.*?)\nET", stream(page, "Contents"), re.S):
            glyphs = re.findall("....", "".join(re.findall(r"<(\w+)> Tj", body)))
            yield "".join(fonts[font][int(glyph, 16)] for glyph in glyphs)

    return [list(pieces(it)) for it in objects.values() if it.startswith("<</Type /Page\n")]
