"""What the scripts share: starting the built server, calling it as a page would, and its trials."""
import contextlib
import datetime
import http.client
import json
import os
import socket
import subprocess
import time

PASSWORD = "sukuma-for-the-test"


class Person:
    def __init__(self, port):
        self.port, self.cookie = port, ""

    def post(self, export, **arguments):
        connection = http.client.HTTPConnection("127.0.0.1", self.port, timeout=30)
        headers = {
            "content-type": "application/json",
            "origin": f"http://127.0.0.1:{self.port}",
            "cookie": self.cookie,
        }
        connection.request("POST", f"/_calls/{export}", json.dumps(arguments), headers)
        reply = connection.getresponse()
        if cookies := reply.headers.get_all("set-cookie"):
            self.cookie = "; ".join(cookie.split(";")[0] for cookie in cookies)
        body = json.loads(reply.read() or "null")
        connection.close()
        return reply.status, body

    def call(self, export, **arguments):
        status, body = self.post(export, **arguments)
        assert status == 200, (export, status, body)
        return body


def wait_for(find):
    for _ in range(600):
        if found := find():
            return found
        time.sleep(0.05)
    raise TimeoutError("the server didn't answer")


def is_listening(port):
    with socket.socket() as probe:
        return probe.connect_ex(("127.0.0.1", port)) == 0


def signed_in(port, name):
    person = Person(port)
    person.call("account/sign_in", email=f"{name}@example.com", password=PASSWORD)
    return person


def open_trial(owner, varieties, packets, title="Kale", instructions=""):
    """Opens a trial that has this many packets of each variety, and returns its id."""
    day = str(datetime.date.today() + datetime.timedelta(days=7))
    details = dict(title=title, crop="Kale", pickup="Hall", instructions=instructions)
    trial = owner.call("trials/start", details=dict(details, join_by=day, reply_by=day))
    for name in varieties:
        owner.call("seeds/add", trial_id=trial, lot=dict(name=name, packets=packets))
    owner.call("trials/open", id=trial)
    return trial


def close_trial(owner, trial):
    seen = owner.call("trials/one", id=trial)
    counts = dict(seen_households=seen["households"], seen_answers=seen["answers"])
    owner.call("trials/close", id=trial, **counts)


@contextlib.contextmanager
def server_in(folder):
    """Serves folder/data and logs to folder/log. It gives the port."""
    port = int(os.environ["PORT"])
    settings = dict(
        os.environ,
        SMTP="log",
        DATA=f"{folder}/data",
        ADMIN_EMAIL="admin@example.com",
        ADMIN_PASSWORD=PASSWORD,
    )
    with open(f"{folder}/log", "w") as log:
        server = subprocess.Popen([os.environ["PROGRAM"]], env=settings, stdout=log, stderr=log)
        try:
            wait_for(lambda: is_listening(port))
            yield port
        finally:
            server.terminate()
            server.wait()
