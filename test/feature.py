#!/usr/bin/env python3
# Checks the built program's report on a generated feature film against a plain model, which keeps
# every frame in a set. An argument multiplies the film's size.
import collections
import copy
import fractions
import json
import math
import os
import pathlib
import random
import sys
import time

sys.dont_write_bytecode = True
sys.path.insert(0, str(pathlib.Path(__file__).resolve().parent.parent / "demo"))
import servers

SCALE = int(sys.argv[1]) if len(sys.argv) > 1 else 1
SHOTS, SCENES, REELS, SPARES = 5000 * SCALE, 300 * SCALE, 10, 8
SPEEDS = [(1, 1)] * 12 + [(2, 1), (3, 2), (1, 2), (1001, 1000), (-1, 1), (-5, 3), (0, 1)]
rng = random.Random(1)

# ## The film


def any_plate(share_of_b):
    return "B" if rng.random() < share_of_b else "A"


def clip(source, at, length, source_start):
    frames, per = rng.choice(SPEEDS)
    timing = {"at": at, "length": length, "source_start": source_start, "speed": {"frames": frames, "per": per}}
    return {"source": source, "timing": timing}


# The plate ends at, or a little beyond, the frames that the clip shows.
def any_plate_frames(timing):
    start, speed = timing["source_start"], timing["speed"]
    end = start + math.trunc((timing["length"] - 1) * fractions.Fraction(speed["frames"], speed["per"]))
    return {"first": min(start, end) - rng.randrange(20), "last": max(start, end) + rng.randrange(20)}


def sequence(shot_count, nested):
    clips = []
    for i in range(shot_count):
        source = {"type": "shot", "id": f"s{rng.randrange(SHOTS)}", "plate": any_plate(0.02)}
        source["version"] = rng.choice([None, *range(8)])
        clips.append(clip(source, i * 30, rng.randint(1, 40), rng.randint(1001, 1060)))
        if rng.random() < 0.5:
            source["plate_frames"] = any_plate_frames(clips[-1]["timing"])
    for name in nested:
        source = {"type": "sequence", "id": name}
        clips.append(clip(source, rng.randrange(200), rng.randint(1, 300), rng.randrange(100)))
    return clips


def any_frames():
    starts = [rng.randint(950, 1060) for _ in range(rng.randint(1, 2))]
    return [{"first": first, "last": first + rng.randint(0, 160)} for first in starts]


sequences = {}
for i in range(SCENES):
    sequences[f"scene{i}"] = sequence(10, [f"scene{rng.randrange(i)}"] if i % 2 else [])
reels = [f"reel{i}" for i in range(REELS)]
for i, reel in enumerate(reels):
    sequences[reel] = sequence(SHOTS // REELS, [f"scene{n}" for n in range(i, SCENES, REELS)])

jobs, deliveries, approvals = [], [], []
for shot in (f"s{i}" for i in range(SHOTS)):
    for version in range(rng.randrange(8)):
        deliveries.append({"shot": shot, "version": version, "plate": any_plate(0.2), "frames": any_frames()})
        for _ in range(rng.randrange(3)):
            decision = rng.choice(["approved", "rejected"])
            approvals.append({"id": len(approvals), "shot": shot, "version": version, "decision": decision})
    for _ in range(rng.randrange(3)):
        state = rng.choice(["active", "paused", "closed"])
        jobs.append({"id": f"j{len(jobs)}", "shot": shot, "plate": any_plate(0.2), "frames": any_frames(), "state": state})

standing = {(each["shot"], each["version"]): each["decision"] for each in approvals}
rng.shuffle(approvals)
rng.shuffle(deliveries)

# ## The model

needed = collections.defaultdict(lambda: collections.defaultdict(set))
cut_in = collections.defaultdict(set)


# Adds to `needed` and `cut_in`, and returns the shots that it met.
def play(name, window, reach):
    shots = set()
    for each in sequences[name]:
        source, timing = each["source"], each["timing"]
        speed = fractions.Fraction(timing["speed"]["frames"], timing["speed"]["per"])
        offsets = [n for n in range(timing["length"]) if window is None or timing["at"] + n in window]
        used = set()
        for n in offsets:
            shown, following = (timing["source_start"] + math.trunc(k * speed) for k in (n, n + 1))
            used.update([shown], range(shown, following, -1 if speed < 0 else 1))
        if not used:
            continue
        inner_reach = math.ceil(reach * abs(speed))
        if source["type"] == "sequence":
            shots |= play(source["id"], used, inner_reach)
        else:
            margin = max(inner_reach, SPARES)
            frames = set(range(min(used) - margin, max(used) + margin + 1))
            if "plate_frames" in source:
                frames &= frames_in([source["plate_frames"]])
            needed[source["id"]][source["plate"]].update(frames)
            cut_in[source["id"]].add(source["version"])
            shots.add(source["id"])
    return shots


def frames_in(spans):
    return {frame for span in spans for frame in range(span["first"], span["last"] + 1)}


def by_shot(items):
    groups = collections.defaultdict(list)
    for item in items:
        groups[item["shot"]].append(item)
    return groups


def check(entry, versions, shot_jobs):
    shot = entry["shot"]
    plates = needed[shot]
    assert {each["plate"]: frames_in(each["frames"]) for each in entry["needed"]} == plates, entry
    active = [job for job in shot_jobs if job["state"] == "active"]
    pause = [job["id"] for job in active if not frames_in(job["frames"]) & plates.get(job["plate"], set())]
    assert entry["pause_jobs"] == pause, entry
    if len(plates) != 1:
        assert entry["status"] == ("mixed_plates" if plates else "unneeded"), entry
        assert entry["usable_versions"] == entry["order"] == entry["resume_jobs"] == entry["superseded_versions"] == [], entry
        return

    [(plate, wanted)] = plates.items()
    of_plate = {each["version"]: frames_in(each["frames"]) for each in versions if each["plate"] == plate}
    alive = {number: has for number, has in of_plate.items() if standing.get((shot, number)) != "rejected"}
    whole = [number for number, has in alive.items() if wanted <= has]
    usable = sorted((number for number in whole if standing.get((shot, number)) == "approved"), reverse=True)
    reasons = [(usable, "ready"), (whole, "awaiting_approval"), (alive, "too_short"), (of_plate, "rejected"),
               (versions, "outdated"), (True, "not_delivered")]
    assert entry["status"] == next(status for found, status in reasons if found), entry
    assert entry["usable_versions"] == usable, entry

    in_progress = {number for number in alive if (shot, number) not in standing}
    unfit = {each["version"] for each in versions} - in_progress - set(usable)
    superseded = [number for number in cut_in[shot] - {None} if usable and (number < usable[0] or number in unfit)]
    assert entry["superseded_versions"] == sorted(superseded), entry

    def in_jobs(state):
        return {job["id"]: frames_in(job["frames"]) for job in shot_jobs if (job["plate"], job["state"]) == (plate, state)}

    bases = {number: has for number, has in alive.items() if has & wanted} or {None: set()}
    assert entry["base_version"] in bases, entry
    missing = wanted - bases[entry["base_version"]]
    stalled = missing.difference(*in_jobs("active").values())
    order = stalled.difference(*in_jobs("paused").values())
    assert frames_in(entry["missing"]) == missing and frames_in(entry["order"]) == order, entry
    assert entry["resume_jobs"] == [job for job, has in in_jobs("paused").items() if has & stalled], entry
    for has in alive.values():
        assert len(order) <= len(wanted.difference(has, *in_jobs("active").values(), *in_jobs("paused").values())), entry


# The change between two reports' entries for a shot, or None. `bare` is the later with no spares.
def change_of(shot, was, now, bare):
    def pairs(entry):
        return {(each["plate"], frame) for each in entry["needed"] for frame in frames_in(each["frames"])}

    def ordered(entry):
        return {(each["plate"], frame) for each in entry["needed"] for frame in frames_in(entry["order"])}

    def plates(needs):
        return sorted({plate for plate, _ in needs})

    def spans(frames):
        firsts, lasts = (sorted(n for n in frames if n + step not in frames) for step in (-1, 1))
        return [{"first": first, "last": last} for first, last in zip(firsts, lasts)]

    def by_plate(needs):
        return [{"plate": plate, "frames": spans({n for of, n in needs if of == plate})} for plate in plates(needs)]

    before, after = pairs(was), pairs(now)
    gained, lost = after - before, before - after
    new_order = spans({frame for _, frame in ordered(now) - ordered(was)})
    new_jobs = {f"new_{kind}": [job for job in now[kind] if job not in was[kind]] for kind in ("pause_jobs", "resume_jobs")}
    assert gained or lost or not (new_order or any(new_jobs.values())), shot

    kinds = [(after and not before, "added"), (before and not after, "omitted"), (plates(before) != plates(after), "replated"),
             (gained and lost, "recut"), (gained, "extended"), (lost, "trimmed"), (set(was["reels"]) != set(now["reels"]), "moved")]
    kind = next((name for fits, name in kinds if fits), None)
    return kind and {
        "shot": shot, "change": kind, "was_reels": was["reels"], "reels": now["reels"],
        "gained": by_plate(gained), "lost": by_plate(lost), "was_status": was["status"], "status": now["status"],
        "plays_with": max(bare["usable_versions"], default=None), "new_order": new_order, **new_jobs}


def changes_between(*reports):
    unknown = {"status": "unneeded", "reels": [], "needed": [], "usable_versions": [], "order": [], "pause_jobs": [], "resume_jobs": []}
    was, now, bare = ({entry["shot"]: entry for entry in shots} for shots in reports)
    changes = (change_of(shot, *(each.get(shot, unknown) for each in (was, now, bare))) for shot in sorted({*was, *now}))
    return [change for change in changes if change]


# ## The run

film = {"name": "epic", "revision": "r1", "reels": reels, "sequences": sequences,
        "jobs": jobs, "deliveries": deliveries, "approvals": approvals}


def report(*options):
    command = [os.environ["PROGRAM"], "epic", *options]
    return servers.run(film, command, page_size=200, check=True, capture_output=True, text=True).stdout


started = time.monotonic()
printed = report("--json")
print(f"{SHOTS} shots and {len(deliveries)} deliveries took {time.monotonic() - started:.1f} s")

shots_in = {reel: play(reel, None, SPARES) for reel in reels}
entries, versions_of, jobs_of = json.loads(printed)["shots"], by_shot(deliveries), by_shot(jobs)
assert [entry["shot"] for entry in entries] == sorted({*needed, *versions_of, *jobs_of})
for entry in entries:
    check(entry, versions_of[entry["shot"]], jobs_of[entry["shot"]])

statuses = collections.Counter(entry["status"] for entry in entries)
assert len(statuses) == 8, statuses
assert f", {statuses['ready']} ready, {statuses['unneeded']} unneeded\n" in report()

film["earlier"] = {"r1": copy.deepcopy({"reels": reels, "sequences": sequences})}
film["revision"] = "r2"

# Every clip moves to a new place in any reel, and no order changes.
moved = [each for reel in reels for each in sequences[reel]]
rng.shuffle(moved)
for each in moved:
    each["timing"]["at"] = rng.randrange(200_000)
for i, reel in enumerate(reels):
    sequences[reel] = moved[i::REELS]
for before, after in zip(entries, json.loads(report("--json"))["shots"], strict=True):
    assert {**before, "reels": None} == {**after, "reels": None}, (before, after)
moves = json.loads(report("--json", "--since", "r1"))["changes"]
assert {change["change"] for change in moves} == {"moved"}
assert not any(change["new_order"] or change["new_pause_jobs"] or change["new_resume_jobs"] for change in moves)

# Then a third of the clips are changed in some other way too.
for each in (each for clips in sequences.values() for each in clips if rng.random() < 1 / 3):
    source, timing = each["source"], each["timing"]
    source.pop("plate_frames", None)
    match rng.choice(["length", "start", "shot", "plate"]):
        case "length":
            timing["length"] = max(timing["length"] + rng.randint(-10, 10), 1)
        case "start":
            timing["source_start"] += rng.randint(-10, 10)
        case "shot" if source["type"] == "shot":
            source["id"] = f"s{rng.randrange(2 * SHOTS)}"
        case "plate" if source["type"] == "shot":
            source["plate"] = any_plate(0.5)

started = time.monotonic()
printed = report("--json", "--since", "r1")
print(f"comparing two revisions took {time.monotonic() - started:.1f} s")

usual, bare = json.loads(report("--json")), json.loads(report("--json", "--spares", "0"))
changes, document = changes_between(entries, usual["shots"], bare["shots"]), json.loads(printed)
for found, expected in zip(document["changes"], changes, strict=True):
    assert found == expected, (found, expected)
assert document == {**usual, "since": "r1", "changes": changes}
assert len({change["change"] for change in changes}) == 7

new_frames = sum(len(frames_in(change["new_order"])) for change in changes)
assert report("--since", "r1").endswith(f"\n\n{len(changes):,} changed shots, {new_frames:,} new frames to order\n")

# A reel's report has the whole film's entries for its shots, and their changes in either revision.
for reel in reels[0], reels[-1]:
    was, now = shots_in[reel], play(reel, None, SPARES)
    its_shots = [entry for entry in usual["shots"] if entry["shot"] in now]
    its_changes = [change for change in changes if change["shot"] in was or change["shot"] in now]
    assert was - now and now - was and any(len(entry["reels"]) > 1 for entry in its_shots)
    narrowed = json.loads(report("--json", "--since", "r1", "--reel", reel))
    assert narrowed == {**document, "reel": reel, "shots": its_shots, "changes": its_changes}, reel
