"""The built broker, and laptops that talk to it. PROGRAM and PORT come from the environment."""
import asyncio
import os
import random
import resource
import subprocess
import tempfile

PORT = int(os.environ["PORT"])
STUDENTS = [f"s{i}" for i in range(100)] + ["n" * 32]


def token_of(student):
    return f"{student}-0123456789abcdef"


class Broker:
    def __init__(self, wait, teachers=()):
        self.wait, self.teachers = wait, teachers
        self.data = tempfile.mkdtemp(dir=".")

    def launch(self, port):
        tokens = ",".join(f"{student}:{token_of(student)}" for student in STUDENTS)
        return subprocess.Popen(
            [os.environ["PROGRAM"], "--listen", f"127.0.0.1:{port}"]
            + ["--data", self.data, "--wait", self.wait]
            + (["--teachers", ",".join(self.teachers)] if self.teachers else []),
            env={**os.environ, "TOKENS": tokens},
            stdout=subprocess.PIPE,
            # Under this common limit on open files, it works on 512 requests at a time.
            preexec_fn=lambda: resource.setrlimit(resource.RLIMIT_NOFILE, (1024, 1024)),
        )

    def __enter__(self):
        self.process = self.launch(PORT)
        assert self.process.stdout.readline() == b"ready\n"
        return self

    def __exit__(self, failure, *_):
        self.process.terminate()
        assert self.process.wait(30) == 0 or failure, "it didn't stop cleanly"

    def crash_and_restart(self):
        self.process.kill()
        self.process.wait()
        self.__enter__()


class Laptop(asyncio.DatagramProtocol):
    """Asks until it's answered. A patchy one loses, repeats and delays packets both ways."""

    @classmethod
    async def of(cls, student, groups=(), is_patchy=False):
        self = cls()
        self.student, self.is_patchy = student, is_patchy
        self.feed, self.answers = [], {}
        self.socket, _ = await asyncio.get_running_loop().create_datagram_endpoint(
            lambda: self, remote_addr=("127.0.0.1", PORT)
        )
        await self.follow(1, groups)
        return self

    async def follow(self, version, groups):
        self.groups = [group.lstrip("+") for group in groups]
        listing = " ".join([str(version), *groups])
        await self.ask("FOLLOW", listing, f"FOLLOWING {listing}")

    def carry(self, deliver, packet):
        if not self.is_patchy:
            return deliver(packet)
        for _ in range(random.choice([0, 1, 1, 1, 2])):
            asyncio.get_running_loop().call_later(random.random() / 20, deliver, packet)

    def datagram_received(self, packet, _):
        self.carry(self.take_answer, packet)

    def take_answer(self, packet):
        heading, *lines = packet.decode().splitlines()
        if answer := self.answers.pop(heading, None):
            answer.set_result(lines)

    async def ask(self, verb, arguments, heading):
        answer = self.answers[heading] = asyncio.get_running_loop().create_future()
        request = f"{verb} {token_of(self.student)} {arguments}".encode()
        while not answer.done():
            self.carry(self.socket.sendto, request)
            await asyncio.wait([answer], timeout=0.2 if self.is_patchy else 1.2)
        return answer.result()

    async def post(self, group, number, dependencies=(), text="Hello", answer="SAVED"):
        arguments = " ".join([group, str(number), *dependencies, f":{text}"])
        await self.ask("POST", arguments, f"{answer} {group}/{self.student}/{number}")

    async def read_page(self):
        start = len(self.feed)
        for line in await self.ask("READ", start, f"FEED {start}"):
            number, entry = line.split(" ", 1)
            assert int(number) == len(self.feed) + 1
            self.feed.append(entry)
        return self.feed[start:]

    async def read_until(self, size):
        while len(self.feed) < size:
            await self.read_page()

    def heads(self):
        return [entry.split(" :")[0].split() for entry in self.feed]

    def check_feed(self, remarks, gaps, removed=()):
        heads, gone_out = self.heads(), set()
        for _, id, *dependencies in heads:
            assert all(d in gone_out for d in dependencies if d.split("/")[0] in self.groups), id
            gone_out.add(id)
        assert sorted(id for kind, id, *_ in heads if kind == "REMARK") == sorted(remarks)
        assert sorted(id for kind, id, *_ in heads if kind == "GAP") == sorted(gaps)
        assert sorted(id for kind, id, *_ in heads if kind == "REMOVED") == sorted(removed)


def places_in(order, length, writer_count):
    places = list(range(length))
    if order == "backward":
        places.reverse()
    elif order == "shuffled":
        random.Random(1).shuffle(places)
    elif order == "in stretches":
        # Each stretch goes backward. The last goes first, so that the last remark's wait is the
        # first to end, and then the others go side by side.
        size = length // writer_count
        places.sort(key=lambda i: (i < length - size, -(i % size)))
    else:
        assert order == "forward"
    return places


async def post_chain(writers, length, order, also_names=(), answer="SAVED"):
    """Each remark names the one before, and the first few also name one of `also_names`."""
    laptops = [await Laptop.of(student) for student in writers]
    chain = [f"maths/{writers[i % len(writers)]}/{i + 1}" for i in range(length)]
    places = places_in(order, length, len(writers))

    def post(i):
        questions = [*also_names[i : i + 1], *chain[max(i - 1, 0) : i]]
        return laptops[i % len(laptops)].post("maths", i + 1, questions, answer=answer)

    for start in range(0, length, 50):
        await asyncio.gather(*map(post, places[start : start + 50]))
    return chain
