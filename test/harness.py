"""What the scripts share: running the built server, calling it, and reaching its database."""
import contextlib
import decimal
import json
import os
import subprocess
import time
import urllib.error
import urllib.request
import uuid

DATABASE_URL = os.environ["DATABASE_URL"]
PSQL = ["psql", "-XAtq", "-v", "ON_ERROR_STOP=1", DATABASE_URL]
TOKEN = "the admin's token for scripts"


def fetch(method, path, body=None, is_shown=True, token=TOKEN):
    request = urllib.request.Request(
        os.environ["URL"] + path,
        method=method,
        data=None if body is None else json.dumps(body).encode(),
        headers={"authorization": f"Bearer {token}", "content-type": "application/json"},
    )
    began = time.monotonic()
    with urllib.request.urlopen(request, timeout=120) as reply:
        text = reply.read()
    if is_shown:
        print(f"{time.monotonic() - began:6.2f} s  {method} {path}", flush=True)
    return text


def call(method, path, body=None):
    return json.loads(fetch(method, path, body), parse_float=decimal.Decimal)


def sql(statements):
    return subprocess.run(PSQL, input=statements, stdout=subprocess.PIPE, text=True, check=True).stdout


@contextlib.contextmanager
def locked(table):
    """Stops whoever reads this table. It yields a function that waits until someone is stopped."""
    def wait_for_reader():
        for _ in range(200):
            time.sleep(0.1)
            if sql(f"select pid from pg_locks where relation = '{table}'::regclass and not granted"):
                return
        raise SystemExit(f"nobody read {table}")

    with subprocess.Popen(PSQL, stdin=subprocess.PIPE, stdout=subprocess.PIPE, text=True) as session:
        print(f"begin; lock {table}; select 'locked';", file=session.stdin, flush=True)
        assert session.stdout.readline() == "locked\n"
        yield wait_for_reader


def wait_for_server():
    for _ in range(600):
        try:
            return urllib.request.urlopen(os.environ["URL"] + "/healthz").close()
        except urllib.error.URLError:
            time.sleep(0.1)
    raise SystemExit("the server didn't start")


@contextlib.contextmanager
def running_server(**settings):
    server = subprocess.Popen([os.environ["PROGRAM"]], env={**os.environ, "ADMIN_TOKEN": TOKEN, **settings})
    try:
        wait_for_server()
        yield
    finally:
        server.terminate()
        server.wait()


def start_afresh():
    """Points the server and psql at a new schema, where the server creates its tables."""
    schema = f"fleet_{uuid.uuid4().hex}"
    sql(f"create schema {schema}")
    separator = "&" if "?" in DATABASE_URL else "?"
    os.environ["DATABASE_URL"] = f"{DATABASE_URL}{separator}schema={schema}"
    os.environ["PGOPTIONS"] = f"-c search_path={schema}"
    with running_server():
        pass
