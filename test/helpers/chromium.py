"""Drives the built site in a Chromium that runs in real time, by its DevTools protocol.

A page test gives the page a frame after every step, and can't take its graphics away.
"""
import collections
import functools
import http.server
import json
import os
import select
import shutil
import subprocess
import tempfile
import threading
import time

PATIENCE = 60  # Seconds to wait for anything that should happen.

# Chromium won't start its sandbox as root, which is how tests often run in a container. Without it,
# a page that exploits Chromium gets your permissions, so these scripts open only the built site.
FLAGS = ["--headless", "--no-sandbox", "--no-first-run", "--disable-background-networking"]

# The figures under the sheet, in the order that the page shows them.
Figures = collections.namedtuple(
    "Figures", "wet dry on_rollers on_tape on_rag supplied", defaults=[0] * 6)

# This runs in each tab before the page does.
PROBES = """
// Once the page is stalled it gets no frames, and no timers either, which a browser may hold back.
window.isStalled = false;
for (const name of ["requestAnimationFrame", "setTimeout"]) {
  const ask = window[name];
  window[name] = (work, ...rest) => ask((...given) => isStalled || work(...given), ...rest);
}

// A phone can hide a page without telling it that it has lost the focus.
window.hearsBlur = true;
addEventListener("blur", event => hearsBlur || event.stopImmediatePropagation(), true);

window.button = label => [...document.querySelectorAll("button")]
  .find(it => (it.ariaLabel ?? it.textContent.trim()) == label);

// This reads a copy, since a browser takes a canvas off the GPU if it's read often.
window.pixelsOf = picture => {
  const pen = Object.assign(document.createElement("canvas"), {
    width: picture.width, height: picture.height,
  }).getContext("2d", { willReadFrequently: true });
  pen.drawImage(picture, 0, 0);
  return pen.getImageData(0, 0, picture.width, picture.height).data;
};

window.hashOf = picture => new Uint32Array(pixelsOf(picture).buffer)
  .reduce((hash, pixel) => (Math.imul(hash, 16777619) ^ pixel) >>> 0, 1);

// This lists the canvases that aren't in the document.
window.offscreen = [];
window.OffscreenCanvas = new Proxy(OffscreenCanvas, {
  construct: (kind, size) => offscreen[offscreen.push(new kind(...size)) - 1],
});

// A file that the page offers is kept here, since downloads are turned off.
window.files = [];
const addressOf = URL.createObjectURL;
URL.createObjectURL = file => (files.push(file), addressOf(file));
"""


def expect(found, wanted, what):
    if found != wanted:
        raise SystemExit(f"{what}:\n  found  {found}\n  wanted {wanted}")


def wait_for(read, wanted, what):
    deadline = time.monotonic() + PATIENCE
    while (found := read()) != wanted and time.monotonic() < deadline:
        time.sleep(0.05)
    expect(found, wanted, what)


class QuietHandler(http.server.SimpleHTTPRequestHandler):
    def log_message(self, *_):
        pass


class Chromium:
    def __init__(self, *flags):
        handler = functools.partial(QuietHandler, directory=os.environ["SITE"])
        self.server = http.server.ThreadingHTTPServer(("127.0.0.1", 0), handler)
        threading.Thread(target=self.server.serve_forever, daemon=True).start()
        self.folder = tempfile.mkdtemp()
        self.calls, self.unread = 0, b""

        # Chromium reads calls from file 3 and answers on file 4, and ends when they're closed.
        program = os.environ.get("CHROME_PATH") or shutil.which("chromium") or "google-chrome"
        self.process = subprocess.Popen(
            ["sh", "-c", 'exec "$@" 3<&0 4>&1 </dev/null >/dev/null 2>&1', "sh", program, *FLAGS,
             *flags, "--remote-debugging-pipe", f"--user-data-dir={self.folder}"],
            stdin=subprocess.PIPE, stdout=subprocess.PIPE, bufsize=0)

    def __enter__(self):
        return self

    def __exit__(self, *_):
        self.process.stdin.close()
        try:
            self.process.wait(10)
        except subprocess.TimeoutExpired:
            self.process.kill()
        self.server.shutdown()
        shutil.rmtree(self.folder, ignore_errors=True)

    def call(self, method, session=None, **params):
        self.calls += 1
        message = {"id": self.calls, "method": method, "params": params}
        if session:
            message["sessionId"] = session
        self.process.stdin.write(json.dumps(message).encode() + b"\0")
        while (reply := self.receive()).get("id") != self.calls:
            pass
        expect(reply.get("error"), None, method)
        return reply["result"]

    def receive(self):
        while b"\0" not in self.unread:
            is_ready = select.select([self.process.stdout], [], [], PATIENCE)[0]
            more = self.process.stdout.read(1 << 20) if is_ready else b""
            expect(bool(more), True, "Chromium answers")
            self.unread += more
        message, self.unread = self.unread.split(b"\0", 1)
        return json.loads(message)

    def open_wet_sheet(self):
        """Opens a blank sheet whose paint stays wet, as on a first visit."""
        profile = self.call("Target.createBrowserContext")["browserContextId"]
        self.call("Browser.setDownloadBehavior", behavior="deny", browserContextId=profile)
        tab = Tab(self, profile)
        wait_for(lambda: tab.run("button('Undo').disabled"), False, "the opening example starts")

        # The example may have got far enough to change the first settings, so this puts them back.
        tab.click("Undo", "Always", "Bottle", "Freehand", "Firm", "Midnight", "Goose")
        tab.settle()
        tab.set_size(52)
        tab.click("Brush")
        wait_for(tab.figures, Figures(), "the sheet is blank")
        return tab


class Tab:
    """Tabs with the same `profile` share their storage. Places are cells of the sheet."""

    def __init__(self, browser, profile):
        self.browser, self.profile = browser, profile
        self.target = self.open_beside()
        self.session = browser.call(
            "Target.attachToTarget", targetId=self.target, flatten=True)["sessionId"]
        self.call("Page.enable")
        self.call("Emulation.setDeviceMetricsOverride",
                  width=1440, height=900, deviceScaleFactor=1, mobile=False)
        self.call("Page.addScriptToEvaluateOnNewDocument", source=PROBES)
        self.call("Page.navigate", url=f"http://127.0.0.1:{browser.server.server_port}/")
        wait_for(lambda: self.run("!!document.querySelector('#sheet')"), True, "the page opens")
        wait_for(lambda: self.run("pixelsOf(sheet)[3]"), 255, "the sheet is drawn")

    def open_beside(self):
        return self.browser.call(
            "Target.createTarget", url="about:blank", browserContextId=self.profile)["targetId"]

    def call(self, method, **params):
        return self.browser.call(method, self.session, **params)

    def run(self, script):
        answer = self.call("Runtime.evaluate", expression=script, awaitPromise=True,
                           returnByValue=True, userGesture=True)
        expect(answer.get("exceptionDetails"), None, script)
        return answer["result"].get("value")

    def click(self, *labels):
        for label in labels:
            self.run(f"button({json.dumps(label)}).click()")

    def set_size(self, millimeters):
        self.run(f"""Object.assign(document.querySelector(".slider input"), {{ value: {millimeters} }})
          .dispatchEvent(new Event("input", {{ bubbles: true }}))""")

    def point(self, event, x, y, buttons):
        box = self.run("sheet.getBoundingClientRect().toJSON()")
        zoom = box["width"] / 1200
        self.call("Input.dispatchMouseEvent", type=event, button="left", buttons=buttons,
                  clickCount=1, x=box["x"] + (x + 0.5) * zoom, y=box["y"] + (y + 0.5) * zoom)

    def drag(self, first, *others, lifts=True):
        self.point("mousePressed", *first, buttons=1)
        for place in others:
            self.point("mouseMoved", *place, buttons=1)
        if lifts:
            self.point("mouseReleased", *[first, *others][-1], buttons=0)

    def settle(self):
        """Waits until the page has drawn all that it was asked to."""
        for _ in range(4):
            self.run("new Promise(requestAnimationFrame)")

    def figures(self):
        texts = self.run("[...document.querySelectorAll('.ledger dd')].map(it => it.textContent)")
        return Figures._make(int(text.replace(",", "")) for text in texts)

    def pictures(self):
        """A hash of the pixels of each of the page's canvases."""
        return self.run("""Object.fromEntries(
          [...document.querySelectorAll("canvas")].map(it => [it.id, hashOf(it)]))""")

    def save_picture(self):
        """Gives a hash of the file's pixels, or else what the page says."""
        self.click("Save picture")
        toast = "document.querySelector('[data-kind=error]')?.textContent.replace('×', '')"
        wait_for(lambda: self.run(f"files.length > 0 || !!{toast}"), True, "Save picture answers")
        return self.run(f"files.length ? createImageBitmap(files.pop()).then(hashOf) : {toast}")

    def hide(self):
        self.browser.call("Target.activateTarget", targetId=self.open_beside())
        wait_for(lambda: self.run("document.hidden"), True, "the tab is hidden")

    def close(self):
        self.browser.call("Target.closeTarget", targetId=self.target)

    def open_another(self):
        return Tab(self.browser, self.profile)
