#!/usr/bin/env python3
"""Runs the built broker on real sockets. The test runner sets PROGRAM and PORT."""
import asyncio
import random
import shutil
import time

from harness import PORT, STUDENTS, Broker, Laptop, post_chain, token_of

# Each writer's 199 remarks fit in one burst. The chain leads back to maths/s0/1, which isn't in it.
LONG_CHAIN = dict(
    writers=STUDENTS[2:100], length=98 * 199, order="in stretches", also_names=["maths/s0/1"]
)


async def patchy_lesson():
    """Thirty students talk over a bad network, and the broker is killed partway through."""
    students, groups, rounds = STUDENTS[:30], ["art", "law", "maths"], 12
    group_of = lambda number: groups[number % 3]
    ids = [f"{group_of(n)}/{student}/{n}" for student in students for n in range(1, rounds + 1)]

    async def attend(student):
        laptop = await Laptop.of(student, random.sample(groups, 2), is_patchy=True)
        expected = [id for id in ids if id.split("/")[0] in laptop.groups]
        jobs = [asyncio.create_task(laptop.read_until(len(expected)))]
        for number in range(1, rounds + 1):
            seen = [id for _, id, *_ in laptop.heads()[-3:]]
            written = [f"{group_of(number - 1)}/{student}/{number - 1}"] if number > 1 else []
            jobs.append(asyncio.create_task(laptop.post(group_of(number), number, seen + written)))
            await asyncio.sleep(random.random() / 4)
        await asyncio.gather(*jobs)
        laptop.check_feed(expected, gaps=[])

    async def pull_the_plug():
        await asyncio.sleep(1)
        broker.crash_and_restart()

    with Broker(wait="1h") as broker:
        await asyncio.gather(pull_the_plug(), *map(attend, students))


async def largest_remark():
    """Its 32 dependencies never turn up."""
    name = STUDENTS[-1]
    missing = [f"{name}/{name}/{999_999_998 - i}" for i in range(32)]
    with Broker(wait="1s"):
        laptop = await Laptop.of(name, [str(i).rjust(32, "g") for i in range(63)] + [name])
        await laptop.post(name, 999_999_999, missing, "é" * 500)
        await laptop.read_until(33)
        laptop.check_feed([f"{name}/{name}/999999999"], gaps=missing)
        assert laptop.feed[-1].endswith(" :" + "é" * 500)


async def stuck_laptop():
    """One laptop repeats a READ that has to wait for news, and another is still answered."""
    with Broker(wait="1h"):
        stuck, other = await Laptop.of("s0"), await Laptop.of("s1")
        for _ in range(30):
            for _ in range(20):
                stuck.socket.sendto(f"READ {token_of('s0')} 0".encode())
            start = time.monotonic()
            await other.ask("READ", 9, "AHEAD 0")
            assert time.monotonic() - start < 0.5, "it waited for the other laptop's READs"
            await asyncio.sleep(0.005)


async def second_broker():
    """It can't start on data that's in use, and the first one carries on."""
    with Broker(wait="1h") as broker:
        author = await Laptop.of("s0")
        await author.post("maths", 1)
        second = broker.launch(PORT + 1)
        try:
            assert second.wait(30) == 3 and second.stdout.read() == b""
        finally:
            second.kill()
        await author.post("maths", 2, text="How?")


async def restored_backup():
    """A copy of a stopped broker's data has just what was there, so a laptop may be ahead."""
    with Broker(wait="1h") as broker:
        author, reader = await Laptop.of("s0"), await Laptop.of("s1", ["maths"])
        await author.post("maths", 1, text="Why?")
        await reader.read_until(1)
    backup = shutil.copytree(broker.data, f"{broker.data}-backup")
    with broker:
        await author.post("maths", 2)
        await reader.read_until(2)

    broker.data = backup
    with broker:
        await reader.ask("READ", 2, "AHEAD 1")
        assert await reader.ask("READ", 0, "FEED 0") == ["1 REMARK maths/s0/1 :Why?"]


async def long_stall():
    """The chain is held, while another conversation goes on."""
    with Broker(wait="1h"):
        chain = await post_chain(**LONG_CHAIN)
        laptop = await Laptop.of("s0", ["maths"])
        unrelated = [f"maths/s0/{number}" for number in range(2, 52)]
        for number in range(2, 52):
            await laptop.post("maths", number)
            await laptop.read_until(number - 1)
        laptop.check_feed(unrelated, gaps=[])

        await laptop.post("maths", 1)
        await laptop.read_until(len(unrelated) + 1 + len(chain))
        laptop.check_feed(unrelated + ["maths/s0/1"] + chain, gaps=[])


async def long_overdue_chain():
    """The chain's wait ends, and unrelated remarks arrive as it's followed and as it goes out."""
    with Broker(wait="1h") as broker:
        chain = await post_chain(**LONG_CHAIN)
        laptop = await Laptop.of("s0", ["maths"])
        await laptop.post("maths", 2)
        await laptop.read_until(1)

        broker.wait = "1s"
        broker.crash_and_restart()
        await asyncio.sleep(2)
        for number in range(3, 23):
            await laptop.post("maths", number)
            start = len(laptop.feed)
            await laptop.read_until(start + 1)
            assert f"REMARK maths/s0/{number} :Hello" in laptop.feed[start:], "it was delayed"
            if number >= 13:
                await laptop.read_until(len(laptop.feed) + 500)

        unrelated = [f"maths/s0/{number}" for number in range(2, 23)]
        await laptop.read_until(len(unrelated) + 1 + len(chain))
        laptop.check_feed(unrelated + chain, gaps=["maths/s0/1"])


async def long_queue():
    """The whole chain is pending. An unrelated gap is marked, and a teacher reads the queue."""
    with Broker(wait="1s", teachers=["s1"]) as broker:
        chain = await post_chain(**LONG_CHAIN, answer="PENDING")
        broker.crash_and_restart()
        teacher = await Laptop.of("s1", ["maths"])
        await teacher.post("maths", 2, ["maths/s1/1"])
        await teacher.read_until(2)
        teacher.check_feed(["maths/s1/2"], gaps=["maths/s1/1"])

        queue = []
        while page := await teacher.ask("QUEUE", len(queue), f"WAITING {len(queue)} {len(chain)}"):
            queue += [line.split() for line in page]
        assert [int(number) for number, *_ in queue] == list(range(1, len(chain) + 1))
        assert sorted(id for _, id, *_ in queue) == sorted(chain)


async def long_chain_behind_a_pending_remark():
    """The chain is held past its wait and through a crash, until its question is rejected."""
    with Broker(wait="1s", teachers=STUDENTS[1:]) as broker:
        student, teacher = await Laptop.of("s0", ["maths"]), await Laptop.of("s1")
        await student.post("maths", 1, answer="PENDING")
        chain = await post_chain(**LONG_CHAIN)
        await teacher.post("maths", 2, ["maths/s1/1"])
        await student.read_until(2)
        student.check_feed(["maths/s1/2"], gaps=["maths/s1/1"])

        broker.crash_and_restart()
        await teacher.ask("REJECT", "maths/s0/1", "REJECTED maths/s0/1")
        await student.read_until(3 + len(chain))
        student.check_feed(["maths/s1/2"] + chain, gaps=["maths/s1/1"], removed=["maths/s0/1"])


async def long_backlog():
    """A student joins after the chain. A reply then brings it, while another conversation goes on."""
    with Broker(wait="1h") as broker:
        chain = await post_chain(**LONG_CHAIN)
        author = await Laptop.of("s0")
        for number in [1, 2, 3]:
            await author.post("maths", number)
        groups = ["+" + str(i).rjust(32, "g") for i in range(63)] + ["+maths"]
        joiner = await Laptop.of("s1", groups)
        await author.post("maths", 4)
        broker.crash_and_restart()
        await joiner.read_until(1)
        joiner.check_feed(["maths/s0/4"], gaps=[])

        await author.post("maths", 5, [chain[-1]])
        await author.post("maths", 6, ["maths/s0/2"])
        await joiner.read_until(3)
        joiner.check_feed(["maths/s0/4", "maths/s0/2", "maths/s0/6"], gaps=[])

        broker.crash_and_restart()
        await joiner.read_until(5 + len(chain))
        joiner.check_feed([f"maths/s0/{number}" for number in [1, 2, 4, 5, 6]] + chain, gaps=[])


async def long_chain_in_a_joined_group():
    """A student joins without a +. Today's remarks and markers get past the chain as it goes out."""
    with Broker(wait="1s") as broker:
        author, joiner = await Laptop.of("s0"), await Laptop.of("s1", ["art"])
        await author.post("maths", 1)
        chain = await post_chain(**LONG_CHAIN)
        await author.post("maths", 2)
        await joiner.follow(2, ["art", "maths"])
        await author.post("art", 1, ["maths/s0/2"])
        await joiner.read_until(2)
        assert [id for _, id, *_ in joiner.heads()[:2]] == ["maths/s0/2", "art/s0/1"]

        await joiner.read_until(5_000)
        await joiner.follow(3, [str(i).rjust(32, "g") for i in range(62)] + ["art", "maths"])
        broker.crash_and_restart()
        await author.post("art", 3, ["art/s0/2"])
        await asyncio.sleep(2)
        start = len(joiner.feed)
        await joiner.read_until(5 + len(chain))
        assert "GAP art/s0/2" in joiner.feed[start : start + 32], "it was delayed"
        others = ["maths/s0/1", "maths/s0/2", "art/s0/1", "art/s0/3"]
        joiner.check_feed(others + chain, gaps=["art/s0/2"])


for scene in [
    patchy_lesson,
    largest_remark,
    stuck_laptop,
    second_broker,
    restored_backup,
    long_stall,
    long_overdue_chain,
    long_queue,
    long_chain_behind_a_pending_remark,
    long_backlog,
    long_chain_in_a_joined_group,
]:
    start = time.monotonic()
    asyncio.run(asyncio.wait_for(scene(), 120))
    print(f"{scene.__name__}: {time.monotonic() - start:.1f} s")
