#!/usr/bin/env python3
# Gives the built server a recipe with 400 batches of 20 cards, in series of three, and fails unless
# each screen's data comes within a second.
import http.client, json, os, random, re, subprocess, tempfile, time, uuid
from concurrent.futures import ThreadPoolExecutor

BATCHES, TASTERS, SERIES = 400, 20, 3
PORT = int(os.environ["PORT"])


class Person:
    def __init__(self):
        self.connection, self.cookie = http.client.HTTPConnection("127.0.0.1", PORT), ""

    def call(self, path, **arguments):
        self.connection.close()
        self.connection.request("POST", "/_calls/" + path, json.dumps(arguments), {
            "content-type": "application/json", "origin": f"http://127.0.0.1:{PORT}",
            "cookie": self.cookie, "idempotency-key": str(uuid.uuid4())})
        reply = self.connection.getresponse()
        body = reply.read()
        assert reply.status < 300, (path, reply.status, body)
        self.cookie = (reply.getheader("set-cookie") or self.cookie).split(";")[0]
        return json.loads(body) if body else None


def wait_for(find):
    for _ in range(600):
        try:
            if found := find():
                return found
        except ConnectionError:
            pass
        time.sleep(0.05)
    raise TimeoutError()


def signed_in(email):
    person = Person()
    person.call("account/sign_in", email=email, password="a-password")
    return person


def invite(cook, log, name):
    def codes():
        with open(log) as lines:
            return re.findall(r"/reset#([\w.~-]+)", lines.read())

    known = len(codes())
    cook.call("people/invite", name=name, email=f"{name}@example.com", role="taster")
    Person().call("reset/set_password", code=wait_for(lambda: codes()[known:])[0], password="a-password")
    return signed_in(f"{name}@example.com")


# About half find it too sour and mark it lower, which makes the luck slow to count.
def card(rng):
    is_sour = rng.random() < 0.5
    answer = lambda: rng.choice(["too_little", "just_right", "just_right", "too_much"])
    return dict(mark=rng.randint(3, 7) if is_sour else rng.randint(7, 9), salt=answer(), dill=answer(),
                sourness="too_much" if is_sour else "just_right", texture=answer(), comment="ż" * 500)


def run(log):
    cook, rng = wait_for(lambda: signed_in("admin@example.com")), random.Random(1)
    panel = [invite(cook, log, f"taster{i}") for i in range(TASTERS)]
    soup = cook.call("recipes/add", name="Mushroom soup", dish="soup")
    with ThreadPoolExecutor(TASTERS) as pool:
        for i in range(BATCHES):
            plan = dict(aim=None, note="", repeat_of=i if i % SERIES else None)
            batch = cook.call("batches/open", recipe_id=soup, seen_number=i + 1, plan=plan)
            list(pool.map(lambda taster, it: taster.call("cards/hand_in", batch_id=batch, card=it),
                          panel, [card(rng) for _ in panel]))
            cook.call("batches/close", id=batch, seen_cards=TASTERS, seen_plan=plan)

    history = cook.call("history/of_recipe", id=soup)
    outcomes = history["outcomes"]
    assert len(history["repeats"]) == sum(1 for i in range(BATCHES) if i % SERIES)
    first = cook.call("batches/one", id=outcomes[0]["batch"]["id"])
    assert [it["number"] for it in first["repeats"]] == [2]
    assert first["newer_advice"]["numbers"] == list(range(1, SERIES + 1))
    assert [it["advice"]["batch_count"] for it in outcomes] == [i % SERIES + 1 for i in range(BATCHES)]
    assert all(it["advice"]["try_first"] for it in outcomes)
    slowest = 0
    for person, path, arguments in [
        (panel[0], "history/of_recipe", dict(id=soup)),
        (panel[0], "history/of_every_recipe", {}),
        (panel[0], "history/latest", {}),
        (panel[0], "history/own_cards", {}),
        (panel[0], "batches/one", dict(id=outcomes[-2]["batch"]["id"])),
        (panel[0], "batches/one", dict(id=outcomes[-3]["batch"]["id"])),
        (cook, "batches/next", dict(recipe_id=soup)),
    ]:
        # The best of three, since other scripts may be running.
        seconds = min(timed(lambda: person.call(path, **arguments)) for _ in range(3))
        print(f"{path}: {seconds * 1000:.0f} ms")
        slowest = max(slowest, seconds)
    assert slowest < 1


def timed(call):
    start = time.monotonic()
    call()
    return time.monotonic() - start


with tempfile.TemporaryDirectory() as folder, open(f"{folder}/log", "w") as log:
    settings = dict(os.environ, DATA=f"{folder}/data", SMTP="log",
                    ADMIN_EMAIL="admin@example.com", ADMIN_PASSWORD="a-password")
    server = subprocess.Popen([os.environ["PROGRAM"]], env=settings, stdout=log, stderr=log)
    try:
        run(log.name)
    finally:
        server.terminate()
        server.wait()
