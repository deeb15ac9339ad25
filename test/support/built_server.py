"""Starts the built server for a script, and calls it as the page would."""

import contextlib
import json
import os
import pathlib
import re
import subprocess
import tarfile
import time
import urllib.error
import urllib.request
import uuid

URL = os.environ["URL"]


class Refused(Exception):
    def __init__(self, export, reply):
        super().__init__(f"{export} got {reply.code}: {reply.read().decode()}")
        self.status = reply.code


class Person:
    def __init__(self):
        self.opener = urllib.request.build_opener(urllib.request.HTTPCookieProcessor())

    def post(self, export, body, content_type):
        headers = {"Content-Type": content_type, "Idempotency-Key": str(uuid.uuid4()), "Origin": URL}
        request = urllib.request.Request(f"{URL}/_calls/{export}", body, headers)
        try:
            return json.loads(self.opener.open(request, timeout=60).read() or "null")
        except urllib.error.HTTPError as refusal:
            raise Refused(export, refusal) from None

    def call(self, export, **arguments):
        return self.post(export, json.dumps(arguments).encode(), "application/json")

    def import_file(self, meeting_id, text):
        arguments = json.dumps({"meeting_id": meeting_id, "file": 1})
        body = (
            f'--part\r\ncontent-disposition: form-data; name="arguments"\r\n\r\n{arguments}\r\n'
            '--part\r\ncontent-disposition: form-data; name="file"; filename="register.csv"\r\n'
            f"content-type: text/csv\r\n\r\n{text}\r\n--part--\r\n"
        )
        return self.post("register/import_file", body.encode(), "multipart/form-data; boundary=part")


def wait_for(find):
    for _ in range(300):
        if found := find():
            return found
        time.sleep(0.1)
    raise SystemExit(f"gave up waiting for {find.__name__}")


def healthy_server():
    try:
        return urllib.request.urlopen(f"{URL}/healthz", timeout=5).status == 200
    except OSError:
        return False


def signed_in(name):
    person = Person()
    person.call("account/sign_in", email=f"{name}@example.com", password="a-password")
    return person


def accept_invitation(name):
    def mailed_link():
        with open("server.log") as log:
            return re.search(rf"{name}@example\.com.*?/reset#([\w-]+)", log.read(), re.S)

    Person().call("reset/set_password", code=wait_for(mailed_link)[1], password="a-password")
    return signed_in(name)


def unpack_data(name):
    """Puts an earlier release's data where the server will find it."""
    with tarfile.open(pathlib.Path(__file__).parent / f"{name}.tar.gz") as archive:
        archive.extractall()


@contextlib.contextmanager
def running():
    settings = {"ADMIN_EMAIL": "admin@example.com", "ADMIN_PASSWORD": "a-password", "SMTP": "log"}
    with open("server.log", "w") as log:
        server = subprocess.Popen([os.environ["PROGRAM"]], env=os.environ | settings, stdout=log, stderr=log)
    try:
        wait_for(healthy_server)
        yield
    finally:
        server.kill()
        server.wait()
