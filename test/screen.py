"""A Chromium window that plays a file in real time, and whose pixels a script can read."""
import base64
import json
import os
import shutil
import socket
import struct
import subprocess
import sys
import threading
import time
import zlib
from xml.etree import ElementTree


def skip_without_chromium():
    if not shutil.which("chromium"):
        with open(os.environ["SKIP_FILE"], "w") as reason:
            reason.write("Chromium isn't installed")
        sys.exit(0)


class Screen:
    def __enter__(self):
        # Chromium reads commands from descriptor 3, and answers on 4.
        self.browser = subprocess.Popen(
            'exec timeout 300 chromium --headless --no-sandbox --user-data-dir=profile'
            ' --remote-debugging-pipe 3<&0 4>&1 >/dev/null 2>&1',
            shell=True, stdin=subprocess.PIPE, stdout=subprocess.PIPE)
        self.unread, self.session = b"", {}
        page = self.call("Target.createTarget", url="about:blank")
        self.session = self.call("Target.attachToTarget", flatten=True, **page)
        self.call("Page.enable")
        return self

    def __exit__(self, *_):
        self.browser.communicate()  # It quits when its commands end.

    def receive(self):
        while b"\0" not in self.unread:
            more = self.browser.stdout.read1()
            assert more, "Chromium stopped"
            self.unread += more
        message, self.unread = self.unread.split(b"\0", 1)
        return json.loads(message)

    def call(self, method, **params):
        command = {"id": 1, "method": method, "params": params, **self.session}
        self.browser.stdin.write(json.dumps(command).encode() + b"\0")
        self.browser.stdin.flush()
        while "id" not in (answer := self.receive()):
            pass
        assert "result" in answer and "exceptionDetails" not in answer["result"], answer
        return answer["result"]

    def fit(self, svg):
        """Sizes the window so that each of this picture's units is a pixel."""
        _, _, width, height = map(int, ElementTree.fromstring(svg).get("viewBox").split())
        self.size = width, height
        self.call("Emulation.setDeviceMetricsOverride",
                  width=width, height=height, deviceScaleFactor=1, mobile=False)

    def open(self, path):
        with open(path, "rb") as svg:
            self.fit(svg.read())
        self.visit("file://" + os.path.abspath(path))

    def open_slowly(self, pieces):
        """Opens an SVG that arrives in these pieces, with time to paint after each."""
        self.fit(b"".join(pieces))
        with socket.create_server(("127.0.0.1", 0)) as server:
            threading.Thread(target=send_slowly, args=(server, pieces), daemon=True).start()
            self.visit("http://%s:%d/" % server.getsockname())

    def visit(self, url):
        self.call("Page.navigate", url=url)
        self.run("""await new Promise(loaded =>
          document.readyState == "complete" ? loaded() : addEventListener("load", loaded))""")

    def run(self, script):
        answer = self.call("Runtime.evaluate", expression=f"(async () => {{{script}}})()",
                           awaitPromise=True, returnByValue=True)
        return answer["result"].get("value")

    def pause(self, ms):
        """Stops every animation at this moment, and waits until that's painted."""
        self.run("""
          for (const animation of document.getAnimations()) {
            animation.pause();
            animation.currentTime = %f;
          }
          await new Promise(painted => requestAnimationFrame(() => requestAnimationFrame(painted)));
          """ % ms)

    def boxes(self, selector):
        """Where each of these shapes is laid out, and its text."""
        return self.run("""
          return [...document.querySelectorAll(%s)]
            .map(shape => ({...shape.getBoundingClientRect().toJSON(), text: shape.textContent}));
          """ % json.dumps(selector))

    def window_box(self):
        width, height = self.size
        return {"left": 0, "top": 0, "right": width, "bottom": height}

    def pixels(self):
        """What's on the screen now, as rows of (red, green, blue)."""
        shot = self.call("Page.captureScreenshot", optimizeForSpeed=True)
        return read_png(base64.b64decode(shot["data"]), *self.size)


def is_inside(inner, outer):
    return (outer["left"] <= inner["left"] < inner["right"] <= outer["right"]
            and outer["top"] <= inner["top"] < inner["bottom"] <= outer["bottom"])


def send_slowly(server, pieces):
    with server.accept()[0] as browser, browser.makefile("rb") as request:
        while request.readline().strip():
            pass
        browser.sendall(b"HTTP/1.0 200 OK\r\nContent-Type: image/svg+xml\r\n\r\n")
        for piece in pieces:
            browser.sendall(piece)
            time.sleep(0.2)


def read_png(png, width, height):
    assert struct.unpack(">IIBB", png[16:26]) == (width, height, 8, 2), "it isn't 8-bit RGB"
    packed, at = b"", 8
    while at < len(png):
        size, name = struct.unpack(">I4s", png[at:at + 8])
        if name == b"IDAT":
            packed += png[at + 8:at + 8 + size]
        at += size + 12

    # Each row is given a black pixel on its left, for its first one to be predicted from.
    data, stride = zlib.decompress(packed), 1 + 3 * width
    rows, above = [], bytes(3 + 3 * width)
    for start in range(0, len(data), stride):
        method, row = data[start], bytearray(3) + data[start + 1:start + stride]
        if method == 2:  # A fast screenshot's rows are like this, and can be read in one pass.
            row = bytes([(change + up) % 256 for change, up in zip(row, above)])
        else:
            for i in range(3, len(row)):
                row[i] = (row[i] + predict(method, row[i - 3], above[i], above[i - 3])) % 256
        rows.append(list(zip(row[3::3], row[4::3], row[5::3])))
        above = row
    return rows


def predict(method, left, up, corner):
    if method < 4:
        return (0, left, up, (left + up) // 2)[method]
    return min(left, up, corner, key=lambda value: abs(left + up - corner - value))
