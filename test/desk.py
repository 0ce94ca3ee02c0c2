"""Starts the built server for a script, and calls it."""
import base64, contextlib, json, os, subprocess, time, urllib.error, urllib.request

ADMIN = "the-admin-token-for-scripts"
PORT = int(os.environ["PORT"])


def call(token, path, body=None, port=PORT):
    """Sends a GET, or a POST if there's a body. Returns the status and the reply."""
    request = urllib.request.Request(
        f"http://127.0.0.1:{port}{path}",
        None if body is None else json.dumps(body).encode(),
        {"authorization": f"Bearer {token}", "content-type": "application/json"},
    )
    try:
        reply = urllib.request.urlopen(request, timeout=60)
    except urllib.error.HTTPError as refusal:
        reply = refusal
    with reply:
        content = reply.read()
        is_json = "json" in reply.headers.get("content-type", "")
        return reply.status, json.loads(content) if is_json else content


def ok(token, path, body=None):
    status, reply = call(token, path, body)
    assert status < 300, (path, status, reply)
    return reply


def timed(token, path, body=None):
    began = time.monotonic()
    reply = ok(token, path, body)
    print(f"{time.monotonic() - began:6.2f}s {path}")
    return reply


def every_item(token, path):
    after = ""
    while after is not None:
        page = ok(token, f"{path}{'&' if '?' in path else '?'}after={after}")
        yield from page["items"]
        after = page.get("next")


def add_person(role):
    """Returns their id and their token."""
    person = ok(ADMIN, "/accounts", {"name": role, "role": role, "company": "Acme"})["id"]
    return person, ok(ADMIN, f"/accounts/{person}/token", {})["token"]


def add_questions(ticket, authors, readers, body="Hello?", file_name=None):
    """Adds 999 for each author, straight to the database, which is quicker than asking each.
    With a file_name, each has 10 files of that name."""
    subprocess.run(["psql", os.environ["DATABASE_URL"], "-qc", f"""
        alter table message disable trigger user, enable trigger set_subject;
        with added as (
          insert into message (ticket_id, kind, author_id, readers, body)
          select {ticket}, 'question', author, array{readers}, '{body}'
          from unnest(array{authors}) author, generate_series(1, 999) order by author returning id)
        insert into attachment (message_id, name, content)
        select id, '{file_name}', 'x' from added, generate_series(1, {10 if file_name else 0}) order by id;
        alter table message enable trigger user"""], check=True)


def file(name, content):
    return {"name": name, "content": base64.b64encode(content).decode()}


@contextlib.contextmanager
def server(port=PORT):
    settings = {**os.environ, "ADMIN_TOKEN": ADMIN, "PORT": str(port)}
    with open(f"server-{port}.log", "w") as log:
        process = subprocess.Popen([os.environ["PROGRAM"]], env=settings, stderr=log)
    try:
        for _ in range(600):
            assert process.poll() is None, open(log.name).read()
            with contextlib.suppress(OSError):
                if call(ADMIN, "/healthz", port=port)[0] == 200:
                    break
            time.sleep(0.1)
        yield
    finally:
        process.terminate()
        process.wait()
