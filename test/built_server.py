# Starts the built server for the scripts here, and calls it.
import http.client, json, os, re, subprocess, threading, time

PORT = int(os.environ["PORT"])
PASSWORD = "a-long-password"


class Client:
    def __init__(self):
        self.cookie, self.thread = "", threading.local()

    def post(self, export, **arguments):
        if not hasattr(self.thread, "line"):
            self.thread.line = http.client.HTTPConnection("127.0.0.1", PORT, timeout=60)
        headers = {"content-type": "application/json", "cookie": self.cookie}
        self.thread.line.request("POST", f"/_calls/{export}", json.dumps(arguments), headers)
        reply = self.thread.line.getresponse()
        if cookies := reply.headers.get_all("set-cookie"):
            self.cookie = "; ".join(cookie.split(";")[0] for cookie in cookies)
        return reply.status, json.loads(reply.read() or "null")

    def call(self, export, **arguments):
        status, body = self.post(export, **arguments)
        assert status in (200, 204), f"{export} got {status}: {body}"
        return body


def wait_for(what, find):
    for _ in range(600):
        if found := find():
            return found
        time.sleep(0.05)
    raise AssertionError(f"{what} never came")


def is_up():
    try:
        return Client().post("account/me")
    except OSError:
        return None


def signed_in(name):
    client = Client()
    client.call("account/sign_in", email=f"{name}@example.com", password=PASSWORD)
    client.id = client.call("account/me")["id"]
    return client


def mailed_codes():
    with open("server.log") as log:
        return re.findall(r'/reset#(\w+)"', log.read())


def invited(admin, name):
    earlier = len(mailed_codes())
    admin.call("people/invite", name=name, email=f"{name}@example.com", role="cleaner")
    code = wait_for("the invitation", lambda: mailed_codes()[earlier:])[0]
    Client().call("reset/set_password", code=code, password=PASSWORD)
    return signed_in(name)


def run(play):
    settings = {
        "DATA": "data",
        "ADMIN_EMAIL": "admin@example.com",
        "ADMIN_PASSWORD": PASSWORD,
        "SMTP": "log",
        "MAIL_FROM": "app@example.com",
        "SITE_URL": os.environ["URL"],
    }

    with open("server.log", "w") as log:
        server = subprocess.Popen(
            [os.environ["PROGRAM"]], env=os.environ | settings, stdout=log, stderr=log
        )
        try:
            wait_for("the server", is_up)
            play()
        finally:
            server.terminate()
            server.wait()
