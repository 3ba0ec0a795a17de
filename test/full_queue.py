#!/usr/bin/env python3
"""Fills the built server's queue with the longest questions, and keeps every student's page open
while TAs watch it, work through it and end the hours. PROGRAM is the server's path, and PORT is a
free port."""
import asyncio
import json
import os
import resource
import subprocess
import time
from pathlib import Path

STUDENTS = 1000
HELPS = 2
PULLS = 10
STAFF_PAGES = 5
LONGEST_QUESTION = "\U0001F914" * 500
PASSWORD = "a long password"


async def send(method, path, token=None, body=None):
    reader, writer = await asyncio.open_connection("127.0.0.1", int(os.environ["PORT"]), limit=8 << 20)
    content = b"" if body is None else json.dumps(body).encode()
    lines = [f"{method} {path} HTTP/1.0", "host: 127.0.0.1", "content-type: application/json"]
    lines.append(f"content-length: {len(content)}")
    if token:
        lines.append(f"authorization: Bearer {token}")
    writer.write("\r\n".join(lines + ["", ""]).encode() + content)
    head = await reader.readuntil(b"\r\n\r\n")
    return int(head.split()[1]), reader, writer


async def call(expected_status, method, path, token=None, body=None):
    status, reader, writer = await send(method, path, token, body)
    content = await reader.read()
    writer.close()
    assert status == expected_status, (method, path, status, content)
    return json.loads(content) if content else None


async def sign_up(name, turns):
    async with turns:
        return (await call(200, "POST", "/signup", body={"name": name, "password": PASSWORD}))["token"]


def summary(event):
    if "waiting" in event:
        return len(event["waiting"])
    return event.get("position") or event.get("reason") or event["status"]


async def watch(path, token, pages, index):
    status, reader, writer = await send("GET", path, token)
    assert status == 200, status
    async for line in reader:
        if line.startswith(b"data:"):
            pages[index] = summary(json.loads(line[5:]))
    writer.close()


async def wait_until_shown(pages, expected):
    began = time.monotonic()
    while pages != expected:
        assert time.monotonic() - began < 30, "the pages never showed the right positions"
        await asyncio.sleep(0.01)
    return time.monotonic() - began


async def check_idle_cost(server):
    stat = Path(f"/proc/{server.pid}/stat")
    if not stat.exists():  # Only Linux has it.
        return

    def cpu_seconds():
        user, system = stat.read_text().rpartition(")")[2].split()[11:13]
        return (int(user) + int(system)) / os.sysconf("SC_CLK_TCK")

    began, used = time.monotonic(), cpu_seconds()
    await asyncio.sleep(3)
    cores = (cpu_seconds() - used) / (time.monotonic() - began)
    assert cores < 0.5, f"the open pages keep {cores:.2f} cores busy while nothing happens"


async def check(server):
    turns = asyncio.Semaphore(4)
    late, *students = await asyncio.gather(*(sign_up(f"s{i}", turns) for i in range(STUDENTS + 1)))
    prof = (await call(200, "POST", "/login", body={"name": "prof", "password": PASSWORD}))["token"]

    # A place costs the most to work out when everyone in line has been helped before.
    for token in [late, *students] * HELPS:
        await call(201, "POST", "/queue", token, {"question": "Why?"})
        await call(201, "POST", "/calls", prof)
        await call(204, "DELETE", "/queue/me", token)

    for token in students:
        await call(201, "POST", "/queue", token, {"question": LONGEST_QUESTION})
    await call(409, "POST", "/queue", late, {"question": "Why?"})

    board = await call(200, "GET", "/queue", prof)
    assert [row["position"] for row in board["waiting"]] == list(range(1, STUDENTS + 1))

    pages = [None] * STUDENTS
    staff_pages = [None] * STAFF_PAGES
    streams = [watch("/queue/me/events", token, pages, i) for i, token in enumerate(students)]
    streams += [watch("/queue/events", prof, staff_pages, i) for i in range(STAFF_PAGES)]
    streams = [asyncio.create_task(stream) for stream in streams]
    await wait_until_shown(pages, list(range(1, STUDENTS + 1)))
    await wait_until_shown(staff_pages, [STUDENTS] * STAFF_PAGES)
    await check_idle_cost(server)

    # The queue fills again during a call, and its student is still handed back to the front.
    first = await call(201, "POST", "/calls", prof)
    await call(201, "POST", "/queue", late, {"question": LONGEST_QUESTION})
    await wait_until_shown(pages, ["called"] + list(range(1, STUDENTS)))
    assert await call(200, "POST", f"/calls/{first['id']}/hand_back", prof) == {"outcome": "handed_back"}
    delay = await wait_until_shown(pages, list(range(1, STUDENTS + 1)))
    await wait_until_shown(staff_pages, [STUDENTS + 1] * STAFF_PAGES)
    print(f"A hand-back reached all {STUDENTS} pages in {delay:.2f} s.")
    await call(204, "DELETE", "/queue/me", late)

    delays = []
    for pulled in range(1, PULLS + 1):
        await call(201, "POST", "/calls", prof)
        expected = ["called"] * pulled + list(range(1, STUDENTS - pulled + 1))
        delays.append(await wait_until_shown(pages, expected))
        await wait_until_shown(staff_pages, [STUDENTS - pulled] * STAFF_PAGES)
    print(f"A pull reached all {STUDENTS} pages in {max(delays):.2f} s at most.")

    assert (await call(200, "POST", "/hours/end", prof))["sent_home"] == STUDENTS - PULLS
    await wait_until_shown(pages, ["called"] * PULLS + ["hours_ended"] * (STUDENTS - PULLS))
    await wait_until_shown(staff_pages, [0] * STAFF_PAGES)
    await call(200, "POST", "/hours/open", prof)
    await wait_until_shown(pages, ["called"] * PULLS + ["not_in_queue"] * (STUDENTS - PULLS))

    server.terminate()
    await asyncio.wait_for(asyncio.gather(*streams), 10)
    assert server.wait(10) == 0


_, most_files = resource.getrlimit(resource.RLIMIT_NOFILE)
resource.setrlimit(resource.RLIMIT_NOFILE, (min(4 * STUDENTS, most_files), most_files))
settings = dict(os.environ, INSTRUCTOR_NAME="prof", INSTRUCTOR_PASSWORD=PASSWORD)
with open("server.log", "w") as log:
    server = subprocess.Popen([os.environ["PROGRAM"]], env=settings, stdout=subprocess.PIPE, stderr=log)
    try:
        assert server.stdout.readline(), "the server didn't start"
        asyncio.run(asyncio.wait_for(check(server), 240))
    finally:
        server.kill()
