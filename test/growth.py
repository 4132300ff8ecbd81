#!/usr/bin/env python3
# Fills the built server with a shelter, and then with one that's eight times the size, and fails
# if a query's time or its reply grows much faster than that.
import contextlib
import http.client
import json
import os
import subprocess
import sys
import tempfile
import time

SMALL, LARGE = 150, 1200

# Work that's in proportion to the shelter grows 8 times, and work that goes by its square 64 times.
MOST_GROWTH = 24
UNNOTICED_SECONDS = 0.02

LOGIN = {"email": "admin@example.com", "password": "a-password"}


class Client:
    def __init__(self):
        self.connection = http.client.HTTPConnection("127.0.0.1", os.environ["PORT"], timeout=60)
        self.headers = {"content-type": "application/json"}
        for _ in range(600):
            with contextlib.suppress(ConnectionError):
                self.connection.connect()
                break
            time.sleep(0.05)
        self.call("account/sign_in", **LOGIN)

    def post(self, export, arguments):
        self.connection.request("POST", f"/_calls/{export}", json.dumps(arguments), self.headers)
        reply = self.connection.getresponse()
        body = reply.read()
        assert reply.status == 200, (export, reply.status, body)
        if "cookie" not in self.headers:
            self.headers["cookie"] = reply.getheader("set-cookie").split(";")[0]
        return body

    def call(self, export, **arguments):
        return json.loads(self.post(export, arguments))


@contextlib.contextmanager
def empty_server():
    with tempfile.TemporaryDirectory() as data:
        settings = {"DATA": data, "ADMIN_EMAIL": LOGIN["email"], "ADMIN_PASSWORD": LOGIN["password"]}
        server = subprocess.Popen(
            [os.environ["PROGRAM"]],
            env=os.environ | settings,
            stdout=subprocess.DEVNULL,
            stderr=subprocess.DEVNULL,
        )
        try:
            yield Client()
        finally:
            server.kill()
            server.wait()


def fill_lines(client, animal_count, household_count):
    """Puts every household in every animal's line."""
    animals = [client.call("animals/add", profile={"name": "Pet"}) for _ in range(animal_count)]
    details = [{"name": "Someone", "phone": f"503-555-{n:04}"} for n in range(household_count)]
    return animals, [client.call("households/add", details=it, animals=animals) for it in details]


def many_animals(client, size):
    """A few households would take any animal, so one of them is next for all."""
    return fill_lines(client, size, 3)


def long_line(client, size):
    """Five households hold an animal each, and are skipped while half of one line passes."""
    animals, households = fill_lines(client, 6, size)
    for animal, household in zip(animals[:5], households):
        client.call("holds/offer", animal=animal, household=household)
    for household in households[5 : size // 2]:
        client.call("holds/offer", animal=animals[-1], household=household)
        hold = client.call("animals/file", id=animals[-1])["standing"]["on_hold"]
        client.call("holds/pass", seen=hold["id"])
    return animals, households


def much_news(client, size):
    """A few households are owed news of many animals, and one of them is next for as many more."""
    animals, households = fill_lines(client, size, 3)
    for animal in animals[: size // 2]:
        client.call("availability/mark_gone", animal=animal, reason="Reclaimed")
    return animals, households


def many_cards(client, size):
    """Two long lines have closed, and everyone who was in them is still in two others."""
    animals, households = fill_lines(client, 4, size)
    for animal in animals[:2]:
        client.call("availability/mark_gone", animal=animal, reason="Reclaimed")
    return animals, households


SHELTERS = [many_animals, long_line, much_news, many_cards]


def queries(animal, household):
    return {
        "animals/list": {},
        "animals/file": {"id": animal},
        "lines/for_animal": {"animal": animal},
        "history/of_animal": {"animal": animal},
        "households/list": {},
        "households/file": {"id": household},
        "lines/for_household": {"household": household},
        "history/of_household": {"household": household},
        "to_tell/cards": {},
        "to_tell/count": {},
        "to_tell/animals_owed": {},
        "switching/choices": {"household": household},
        "skips/list": {},
        "skips/at_present": {},
    }


def cost(client, export, arguments):
    """The best time of several, since the machine may be busy, and the reply's size."""
    times = []
    for _ in range(7):
        start = time.perf_counter()
        body = client.post(export, arguments)
        times.append(time.perf_counter() - start)
    return min(times), len(body)


def costs(shelter, size):
    with empty_server() as client:
        animals, households = shelter(client, size)
        calls = queries(animals[-1], households[0])
        return {export: cost(client, export, arguments) for export, arguments in calls.items()}


def main():
    has_failed = False
    for shelter in SHELTERS:
        small, large = costs(shelter, SMALL), costs(shelter, LARGE)
        for export, (seconds, size) in large.items():
            small_seconds, small_size = small[export]
            is_slow = seconds > MOST_GROWTH * small_seconds + UNNOTICED_SECONDS
            is_bad = is_slow or size > MOST_GROWTH * small_size
            has_failed |= is_bad
            print(
                f"{'FAILED' if is_bad else 'ok'}: {export} with {shelter.__name__}:",
                f"{small_seconds * 1000:.1f} to {seconds * 1000:.1f} ms, {small_size} to {size} bytes",
            )
    sys.exit(has_failed)


main()
