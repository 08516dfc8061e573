#!/usr/bin/env python3
"""New game shows what's chosen by more than color. A page test can't turn forced colors on."""
import functools, http.server, json, os, shutil, subprocess, tempfile, threading, time


class QuietHandler(http.server.SimpleHTTPRequestHandler):
    def log_message(self, *_):
        pass


class Tab:
    """The built site in Chromium, driven over its debugging pipe."""

    def __enter__(self):
        handler = functools.partial(QuietHandler, directory=os.environ["SITE"])
        server = http.server.ThreadingHTTPServer(("127.0.0.1", 0), handler)
        threading.Thread(target=server.serve_forever, daemon=True).start()
        self.profile = tempfile.TemporaryDirectory(ignore_cleanup_errors=True)
        chromium = os.environ.get("CHROME_PATH") or shutil.which("chromium") or "google-chrome"
        self.browser = subprocess.Popen(
            # Chromium reads its commands from descriptor 3, and answers on 4.
            ["sh", "-c", 'exec "$@" 3<&0 4>&1 >/dev/null 2>&1', "sh", chromium, "--headless",
             "--no-sandbox", "--remote-debugging-pipe", f"--user-data-dir={self.profile.name}"],
            stdin=subprocess.PIPE, stdout=subprocess.PIPE)
        self.session = {}
        target = self.send("Target.createTarget", url="about:blank")
        self.session = self.send("Target.attachToTarget", flatten=True, **target)
        self.send("Emulation.setDeviceMetricsOverride",
                  width=1280, height=800, deviceScaleFactor=1, mobile=False)
        self.send("Page.navigate", url=f"http://127.0.0.1:{server.server_port}/")
        return self

    def __exit__(self, *_):
        self.browser.stdin.close()
        self.browser.wait(30)
        self.profile.cleanup()

    def send(self, method, **params):
        command = {"id": 1, "method": method, "params": params, **self.session}
        self.browser.stdin.write(json.dumps(command).encode() + b"\0")
        self.browser.stdin.flush()
        while True:
            text = bytearray()
            while (byte := self.browser.stdout.read(1)) != b"\0":
                assert byte, "Chromium has ended"
                text += byte
            message = json.loads(text)
            if "id" in message:
                assert "error" not in message, message
                return message["result"]

    def run(self, script):
        answer = self.send("Runtime.evaluate", expression=script, returnByValue=True)
        assert "exceptionDetails" not in answer, answer
        return answer["result"].get("value")

    def click(self, name):
        control = f"""[...document.querySelectorAll("button, input")]
            .find(it => (it.ariaLabel ?? it.innerText.trim()) == {json.dumps(name)})"""
        deadline = time.monotonic() + 30
        while not self.run(f"!!{control}"):
            assert time.monotonic() < deadline, f"there's no {name}"
            time.sleep(0.1)
        self.run(f"{control}.click()")

    def picture_of(self, name):
        """One of New game's choices, once it has stopped changing. The focus doesn't count."""
        earlier = None
        for _ in range(100):
            box = self.run(f"""document.activeElement.blur();
                document.querySelector('label:has([aria-label="{name}"])')
                    .getBoundingClientRect().toJSON()""")
            clip = {key: box[key] for key in ["x", "y", "width", "height"]}
            picture = self.send("Page.captureScreenshot", clip={**clip, "scale": 1})["data"]
            if picture == earlier:
                return picture
            earlier = picture
        raise AssertionError(f"{name} never stops changing")


PLAZAS = ["Noon on the Campo", "Golden Hour", "Lantern Night"]
RIVALS = ["Dawdling", "Keen", "Ruthless", "A friend"]

# With this, two things that differ only in color look the same.
ONE_INK = """*, ::before, ::after {
    color: black !important; background: white !important; border-color: black !important;
    outline-color: black !important; box-shadow: none !important }"""


def check_choices(tab, choices, theme):
    """Each choice has one look while it's the chosen one, and another whenever it isn't."""
    pictures = {}
    for chosen in choices:
        tab.click(chosen)
        for name in choices:
            pictures[name, chosen] = tab.picture_of(name)
    for name in choices:
        unchosen = {pictures[name, other] for other in choices if other != name}
        assert pictures[name, name] not in unchosen, f"{name} doesn't look chosen in {theme}"
        assert len(unchosen) == 1, f"{name} changes when another is chosen in {theme}"


def check_theme(tab, forced_colors, scheme):
    tab.send("Emulation.setEmulatedMedia", features=[
        {"name": "forced-colors", "value": forced_colors},
        {"name": "prefers-color-scheme", "value": scheme},
        {"name": "prefers-reduced-motion", "value": "reduce"},
    ])
    for choices in [PLAZAS, RIVALS]:
        check_choices(tab, choices, f"{scheme} mode, with forced colors {forced_colors}")


if __name__ == "__main__":
    with Tab() as tab:
        tab.click("New game")
        for scheme in ["light", "dark"]:
            check_theme(tab, "active", scheme)

        tab.run(f"""document.adoptedStyleSheets = [new CSSStyleSheet()];
            document.adoptedStyleSheets[0].replaceSync({json.dumps(ONE_INK)})""")
        for scheme in ["light", "dark"]:
            check_theme(tab, "none", scheme)
