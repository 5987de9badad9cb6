"""Starts the built server for a script, and calls it."""
import http.client, json, os, subprocess, time, uuid

ADMIN = "an-admin-token-for-this-script"
connection = http.client.HTTPConnection("127.0.0.1", int(os.environ["PORT"]), timeout=120)


def call(token, method, path, body=None):
    headers = {"authorization": f"Bearer {token}", "content-type": "application/json"}
    connection.request(method, path, None if body is None else json.dumps(body), headers)
    reply = connection.getresponse()
    text = reply.read()
    assert reply.status < 300, (method, path, reply.status, text)
    return json.loads(text) if text else None


def timed(token, method, path, body=None):
    start = time.monotonic()
    reply = call(token, method, path, body)
    print(f"{method} {path}: {time.monotonic() - start:.2f} s", flush=True)
    return reply


def wait_until_up():
    for _ in range(600):
        try:
            return call(ADMIN, "GET", "/places")
        except OSError:
            connection.close()
            time.sleep(0.1)
    raise SystemExit("the server didn't start")


def add_account(role):
    account = call(ADMIN, "POST", "/accounts", {"name": role, "role": role})
    return call(ADMIN, "POST", f"/accounts/{account['id']}/token")["token"]


def sql(statement):
    command = ["psql", "-XAtq", "-c", statement, os.environ["DATABASE_URL"]]
    return subprocess.run(command, check=True, stdout=subprocess.PIPE, text=True).stdout.strip()


def with_server(scene):
    """Each scene starts with no data, in a schema of its own, which `sql` then uses too."""
    schema, url = f"scene_{uuid.uuid4().hex}", os.environ["DATABASE_URL"]
    sql(f"create schema {schema}")
    os.environ["PGOPTIONS"] = f"-c search_path={schema}"
    settings = {"ADMIN_TOKEN": ADMIN, "DATABASE_URL": f"{url}{'&' if '?' in url else '?'}schema={schema}"}
    with open("server.log", "w") as log:
        server = subprocess.Popen([os.environ["PROGRAM"]], env={**os.environ, **settings}, stderr=log)
        try:
            wait_until_up()
            scene()
        finally:
            connection.close()
            server.terminate()
            server.wait()
