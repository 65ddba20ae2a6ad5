#!/usr/bin/env python3
# Runs the built program against the demo's stand-ins, over real sockets: first the demo, while a
# reader follows links, and then a release far larger than a real one.
import http.client
import json
import os
import pathlib
import random
import re
import socket
import subprocess
import sys
import threading
import time
import urllib.parse

demo = pathlib.Path(__file__).resolve().parent.parent / "demo"
sys.dont_write_bytecode = True
sys.path.insert(0, str(demo))
import stand_ins

site, origin, servers = stand_ins.start(int(os.environ["PORT"]), [0, 0.03, 0.1])


def run(command, folder, *flags, exit_code=0):
    options = [*flags, "--origin", origin]
    if command != "rehearse":
        options += [word for url in servers for word in ("--server", url)]
    done = subprocess.run(
        [os.environ["PROGRAM"], command, folder, *options],
        env=os.environ | {"PUBLISH_TOKEN": "demo"}, capture_output=True, text=True,
    )
    assert (done.returncode, done.stderr) == (exit_code, ""), done
    return done.stdout


def get(server, address):
    connection = http.client.HTTPConnection(server.removeprefix("http://"))
    connection.request("GET", urllib.parse.quote(address))
    response = connection.getresponse()
    return response.status, response.getheader("Location"), response.read()


def browse(server, is_over, missing):
    while not is_over.wait(0.01):
        waiting = ["/boiler-scheme"]
        for address in waiting:
            status, location, body = get(server, address)
            if status not in (200, 302):
                missing.append((server, address))
            for link in [location] if location else re.findall(r'href="(.*?)"', body.decode()):
                if (target := urllib.parse.urljoin(address, link)) not in waiting:
                    waiting.append(target)


def try_demo():
    rehearsal = run("rehearse", demo / "grant", exit_code=1)
    assert rehearsal.startswith("Would publish 1 of 8 addresses\n")
    assert run("publish", demo / "grant", "--strict", exit_code=1) == rehearsal
    assert not site.drafts and not site.changes

    assert "/forms/hg1.txt" in run("publish", demo / "grant", exit_code=1).split("Held back:")[0]
    run("publish", demo / "before")

    is_over, missing = threading.Event(), []
    readers = [threading.Thread(target=browse, args=(url, is_over, missing), daemon=True) for url in servers]
    for reader in readers:
        reader.start()
    assert run("publish", demo / "grant").startswith("Live: 4 of 4 groups\n")
    assert all(reader.is_alive() for reader in readers)
    is_over.set()
    for reader in readers:
        reader.join()
    assert missing == []
    assert all(get(url, "/boiler-scheme")[:2] == (302, "/heating") for url in servers)

    assert run("rollback", demo / "grant").startswith("Rolled back: 4 of 4 groups\n")
    for url in servers:
        assert get(url, "/boiler-scheme")[2] == (demo / "before/boiler-scheme.html").read_bytes()
        assert get(url, "/heating")[0] == 404


def try_silent_server(folder):
    """Adds a server that accepts connections and never answers. Waiting out each page takes minutes."""
    with socket.create_server(("127.0.0.1", 0)) as silent:
        url = f"http://127.0.0.1:{silent.getsockname()[1]}"
        for command in ("publish", "rollback"):
            began = time.monotonic()
            report = run(command, folder, "--server", url, "--wait", "2s", "--timeout", "2s", exit_code=1)
            assert f"{url}: " in report and time.monotonic() - began < 60


def try_large(count):
    """Publishes `count` bilingual pages that each link to some earlier ones, and a 40 MB form."""
    folder = pathlib.Path("large")
    folder.mkdir()
    form = random.Random(1).randbytes(40 << 20)
    (folder / "form.pdf").write_bytes(form)
    pages = [{"address": "/form.pdf", "file": "form.pdf", "revision": 1, "required_languages": []}]
    for number in range(count):
        links = ["/form.pdf"] + [f"/page/{number // divisor}/" for divisor in (2, 3, 5, 7)]
        anchors = "".join(f'<a href="{link}">' for link in links)
        (folder / f"{number}.html").write_text(f"{number} {anchors}" + "<p>Guidance" * 1000)
        (folder / f"{number}.cy.html").write_text(f"Cymraeg {number} {anchors}")
        welsh = {"address": f"/cy/tŷ {number}", "file": f"{number}.cy.html", "revision": 1}
        pages.append({
            "address": f"/page/{number}/", "file": f"{number}.html", "revision": 1,
            "translations": {"cy": welsh},
        })
    (folder / "release.json").write_text(json.dumps({
        "name": "large", "hosts": ["guidance.example"], "required_languages": ["cy"], "pages": pages,
        "redirects": [{"from": "/", "to": "/cy/tŷ 0"}],
    }))

    groups, addresses = count + 2, 2 * count + 2
    assert run("rehearse", folder).count("\n  add /") == addresses
    part = ["--only", "/cy/tŷ 0", "--only", "/page/0/", "--only", "/form.pdf"]
    assert run("publish", folder, *part) == "Live: 2 of 2 groups\n  /form.pdf\n  /cy/tŷ 0, /page/0/\n"
    assert get(servers[-1], "/cy/tŷ 0")[0] == 200 and get(servers[0], "/page/1/")[0] == 404
    assert run("publish", folder).startswith(f"Live: {groups:,} of {groups:,} groups\n")
    assert get(servers[-1], "/form.pdf")[2] == form
    try_silent_server(folder)
    assert run("rehearse", folder, "--rollback").count("\n  remove /") == addresses
    assert run("rollback", folder).startswith(f"Rolled back: {groups:,} of {groups:,} groups\n")
    assert get(servers[-1], "/form.pdf")[0] == 404


try_demo()
try_large(int(os.environ.get("PAGE_COUNT", 300)))
