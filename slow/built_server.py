"""Helpers for the scripts that time the built server."""
import http.client, json, os, resource, socket, subprocess, tempfile, threading, time

with socket.socket() as probe:
    probe.bind(("127.0.0.1", 0))
    port = probe.getsockname()[1]

connections, slowest = threading.local(), {}


def call(token, method, path, body=None, expect=(200, 201), label=None):
    if not hasattr(connections, "open") or time.time() - connections.used > 20:
        connections.open = http.client.HTTPConnection("127.0.0.1", port, timeout=120)
    headers = {"authorization": f"Bearer {token}"} if token else {}
    if isinstance(body, dict):
        body, headers["content-type"] = json.dumps(body), "application/json"
    began = time.time()
    connections.open.request(method, path, body, headers)
    response = connections.open.getresponse()
    reply, connections.used = response.read(), time.time()
    label = label or f"{method} {path.split('?')[0]}"
    slowest[label] = max(slowest.get(label, 0), time.time() - began)
    assert response.status in expect, (label, response.status, reply[:200])
    return json.loads(reply) if "json" in response.getheader("content-type", "") else reply


def log_in(name):
    return call(None, "POST", "/login", {"name": name, "password": "a long password"})["token"]


class Server:
    """Runs the program on a new data folder, and prints the times when it's done."""

    def __init__(self, program):
        self.program, self.folder = program, tempfile.TemporaryDirectory()

    def start(self):
        settings = {"PORT": str(port), "DATA": self.folder.name, "ADMIN_NAME": "admin", "ADMIN_PASSWORD": "a long password"}
        self.process = subprocess.Popen([self.program], env={**os.environ, **settings}, stdout=subprocess.PIPE)
        self.process.stdout.readline()

    def kill(self):
        self.process.kill()
        self.process.wait()
        vars(connections).clear()

    def __enter__(self):
        self.start()
        return self

    def __exit__(self, *_):
        self.kill()
        self.folder.cleanup()
        for label, seconds in slowest.items():
            print(f"{seconds:7.3f} s  {label}")
        print(f"peak memory: {resource.getrusage(resource.RUSAGE_CHILDREN).ru_maxrss // 1024} MiB")
