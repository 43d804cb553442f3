"""The office and its devices, for the scripts that run the built server.
It has no #! line, so `stet test --scripts` doesn't take it for a script."""
import http.client, json, time

OFFICE = "the-office-token-for-this-script"
BATCH = 1000


def noon(day):
    return f"2025-01-{day:02}T12:00:00Z"


class Server:
    """One copy of the server. A request fails if it has no reply within `timeout` seconds."""

    def __init__(self, port, timeout):
        self.port, self.timeout = port, timeout

    def settings(self):
        return {"PORT": str(self.port), "OFFICE_TOKEN": OFFICE}

    def expect(self, status, method, path, body=None, token=OFFICE):
        connection = http.client.HTTPConnection("127.0.0.1", self.port, timeout=self.timeout)
        text = None if body is None else json.dumps(body, separators=(",", ":"))
        connection.request(method, path, text, {"authorization": f"Bearer {token}", "content-type": "application/json"})
        reply = connection.getresponse()
        content = json.loads(reply.read())
        connection.close()
        assert reply.status == status, (method, path, reply.status, content)
        return content

    def every_item(self, path):
        page = self.expect(200, "GET", path)
        yield from page["items"]
        while page.get("next"):
            page = self.expect(200, "GET", f"{path}{'&' if '?' in path else '?'}after={page['next']}")
            yield from page["items"]

    def wait_until_serving(self, seconds):
        for _ in range(10 * seconds):
            try:
                return self.expect(200, "GET", "/devices")
            except ConnectionError:
                time.sleep(0.1)
        raise TimeoutError("the server didn't start")


class Device:
    def __init__(self, server, name):
        self.server, self.name, self.written, self.backlog_start = server, name, [], 0
        self.token = server.expect(201, "POST", "/devices", {"name": name})["token"]

    def write(self, kind, day, **fields):
        """Returns the document's id."""
        number = len(self.written) + 1
        self.written.append({"number": number, "at": noon(day), "kind": kind, **fields})
        return f"{self.name}-{number}"

    def upload(self, documents, status=200, server=None):
        return (server or self.server).expect(status, "POST", "/documents", {"documents": documents}, self.token)

    def upload_backlog(self):
        """Sends all that has been written since the last call, in full batches."""
        for start in range(self.backlog_start, len(self.written), BATCH):
            self.upload(self.written[start : start + BATCH])
        self.backlog_start = len(self.written)

    def report(self, at, is_final=False):
        body = {"at": at, "last_number": len(self.written), "is_final": is_final}
        return self.server.expect(200, "POST", "/reports", body, self.token)
