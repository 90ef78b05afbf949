#!/usr/bin/env python3
"""Times a class's unrelated markers, while a chain of remarks is held for a teacher.

From an empty folder, on an idle machine: PROGRAM=…/tmp/main PORT=4700 held_chain.py [LENGTH…]
It fails if holding a chain of up to 2,000 adds more than a second. Longer ones are only timed.
"""
import asyncio
import pathlib
import sys
import time

sys.path.append(str(pathlib.Path(__file__).parent.parent / "test"))
from harness import STUDENTS, Broker, Laptop, post_chain

TESS, TOM, ANN = STUDENTS[:3]
READERS, WRITERS = STUDENTS[3:33], STUDENTS[33:100]


async def join_class():
    return [await Laptop.of(student, ["maths", "art", "law"]) for student in READERS]


async def catch_up(readers):
    """Reads until there's no news, and no reader's steps are keeping a request waiting."""
    onlooker = await Laptop.of(STUDENTS[-1])

    async def is_busy():
        await asyncio.sleep(0.8)
        start = time.monotonic()
        for _ in range(3):
            await onlooker.ask("FOLLOW", 0, "FOLLOWING 1")
        return time.monotonic() - start > 0.01

    async def has_news(reader):
        size = len(reader.feed)
        while await reader.read_page():
            pass
        return len(reader.feed) > size

    while any(await asyncio.gather(is_busy(), *map(has_news, readers))):
        pass


async def time_news(readers, count, start):
    await asyncio.gather(*(reader.read_until(len(reader.feed) + count) for reader in readers))
    return time.monotonic() - start


async def gap_after_restart(length, order, is_held):
    with Broker(wait="1h", teachers=[TESS]) as broker:
        tess, ann, readers = await Laptop.of(TESS), await Laptop.of(ANN), await join_class()
        await tess.ask("SCREEN", "maths 1 off", "SCREENING maths 1 off")
        await ann.post("law", 1, answer="PENDING")
        question, missing = f"law/{ANN}/1", f"art/{ANN}/1"
        if not is_held:
            await tess.ask("APPROVE", question, f"APPROVED {question}")
        chain = await post_chain(WRITERS, length, order, [question])
        await tess.post("art", 1, [missing])
        await catch_up(readers)

        broker.wait = "1s"
        broker.crash_and_restart()
        delay = await time_news(readers, 2, time.monotonic())
        for reader in readers:
            reader.check_feed([f"art/{TESS}/1"] + ([] if is_held else [question] + chain), [missing])
        return delay


async def reply_after_approval(length, order, is_held):
    """With next to nothing held, the chain has just the 30 remarks that name pending ones."""
    with Broker(wait="1s", teachers=[TESS]):
        tess, ann, readers = await Laptop.of(TESS), await Laptop.of(ANN), await join_class()
        await tess.ask("SCREEN", "maths 1 off", "SCREENING maths 1 off")
        for group, number in [("law", number) for number in range(1, 31)] + [("art", 1)]:
            await ann.post(group, number, answer="PENDING")

        # The 30th names law 1, so that approving it leaves the whole chain held.
        pending = [f"law/{ANN}/{number}" for number in range(30, 0, -1)]
        await post_chain(WRITERS, length if is_held else 30, order, pending)
        await tess.post("art", 1, [f"art/{ANN}/1", f"art/{ANN}/2"])
        await asyncio.sleep(1.5)
        await catch_up(readers)

        approved = [f"law/{ANN}/1", f"art/{ANN}/1"]
        reading = asyncio.create_task(time_news(readers, 4, time.monotonic()))
        for id in approved:
            await tess.ask("APPROVE", id, f"APPROVED {id}")
        delay = await reading
        await catch_up(readers)
        for reader in readers:
            reader.check_feed(approved + [f"art/{TESS}/1"], [f"art/{ANN}/2"])
        return delay


async def gaps_during_approvals():
    """Returns the longest time from a post to its GAP, while a chain is approved newest first."""
    with Broker(wait="2s", teachers=[TESS, TOM]):
        tess, tom, readers = await Laptop.of(TESS), await Laptop.of(TOM), await join_class()
        chain = await post_chain(WRITERS, 400, "forward", answer="PENDING")
        posted, delays = {}, []

        async def approve():
            for id in reversed(chain[1:]):
                await tess.ask("APPROVE", id, f"APPROVED {id}")

        async def post():
            while not approving.done():
                number = len(posted) + 1
                posted[f"art/{ANN}/{number}"] = time.monotonic()
                await tom.post("art", number, [f"art/{ANN}/{number}"])
                await asyncio.sleep(1)

        async def read(reader):
            while not posting.done() or len(reader.feed) < 2 * len(posted):
                for kind, id, *_ in map(str.split, await reader.read_page()):
                    if kind == "GAP":
                        delays.append(time.monotonic() - posted[id])

        approving, posting = asyncio.create_task(approve()), asyncio.create_task(post())
        await asyncio.gather(approving, posting, *map(read, readers))
        for reader in readers:
            reader.check_feed([f"art/{TOM}/{i + 1}" for i in range(len(posted))], list(posted))
        return max(delays)


is_on_time = True
for length in map(int, sys.argv[1:] or [2_000]):
    for scene in [gap_after_restart, reply_after_approval]:
        for order in ["forward", "backward", "shuffled"]:
            free, held = (asyncio.run(scene(length, order, is_held)) for is_held in [False, True])
            print(f"{scene.__name__}, {length} {order}: {held:.2f} s, against {free:.2f} s")
            is_on_time &= length > 2_000 or held <= free + 1

delay = asyncio.run(gaps_during_approvals())
print(f"gaps_during_approvals: {delay:.2f} s, of which 2 s is the wait")
assert is_on_time and delay <= 3.5, "holding added more than a second"
