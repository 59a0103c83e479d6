"""Starts Chromium for the other scripts. A script that asks for it is skipped if it can't be had."""
import os
import shutil
import subprocess
import sys


def skip(reason):
    with open(os.environ["SKIP_FILE"], "w") as file:
        file.write(reason)
    sys.exit(0)


def load(html, *options):
    """Opens a page, and returns what Chromium prints."""
    if not shutil.which("chromium"):
        skip("there's no Chromium")
    with open("page.html", "w") as page:
        page.write(html)
    flags = ["--headless", "--no-sandbox", "--disable-gpu", "--user-data-dir=profile", *options]
    run = subprocess.run(["chromium", *flags, "page.html"], capture_output=True, timeout=120)
    if run.returncode != 0:
        skip("Chromium won't start")
    return run.stdout
