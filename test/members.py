#!/usr/bin/env python3
# Made-up pairs of nested archives, written by Python's libraries. A replay has to list just what a
# plain model of the rules does. Then they're damaged, and each pair still has to differ.
import copy
import gzip
import io
import os
import random
import subprocess
import tarfile
import time
import warnings
import zipfile
from dataclasses import dataclass

warnings.simplefilter("ignore")  # Members with one name are meant.
rng = random.Random(1)

NAMES = ["a", "b", "c.o", "d/e", "long" * 20 + "/" + "name" * 15]
KINDS = {
    "gzip": ["a file"],
    "ar": ["a file"],
    "zip": ["a file"] * 3 + ["a folder", "a link"],
    "tar": ["a file"] * 4 + ["a folder", "a link", "a hard link", "a pipe"],
}
TAR_TYPES = {"a file": b"0", "a hard link": b"1", "a link": b"2", "a folder": b"5", "a pipe": b"6"}


@dataclass
class Archive:
    format: str
    members: list
    packing: int


@dataclass
class Member:
    name: str
    kind: str
    mode: int
    time: int
    target: str
    contents: object  # bytes or an Archive


def new_archive(depth):
    format = rng.choice(list(KINDS))
    count = 1 if format == "gzip" else rng.randint(1, 4)
    return Archive(format, [new_member(format, depth) for _ in range(count)], rng.randrange(3))


def new_member(format, depth):
    kind = rng.choice(KINDS[format])
    contents = b""
    if kind == "a file":
        is_nested = depth < 3 and rng.random() < 0.4
        contents = new_archive(depth + 1) if is_nested else rng.choice([b"", b"x\n", b"\0y" * 999])
    return Member(
        "(unpacked)" if format == "gzip" else rng.choice(NAMES),
        kind,
        0 if format == "gzip" else rng.choice([0o644, 0o4755]),
        rng.choice([1577836800, 1612137600]),
        rng.choice(NAMES[:4]) if "link" in kind else "",
        contents,
    )


def alter(archive, depth):
    if rng.random() < 0.3:
        archive.packing = rng.randrange(3)
    if rng.random() < 0.2:
        rng.shuffle(archive.members)
    for at, member in enumerate(archive.members):
        other = new_member(archive.format, depth)
        if rng.random() < 0.1:
            archive.members[at] = other
        elif rng.random() < 0.3 and other.kind == member.kind:
            field = rng.choice(["mode", "time", "target", "contents"])
            setattr(member, field, getattr(other, field))
        elif isinstance(member.contents, Archive):
            alter(member.contents, depth + 1)


def pack(archive):
    if isinstance(archive, bytes):
        return archive
    out = io.BytesIO()
    {"gzip": pack_gzip, "ar": pack_ar, "zip": pack_zip, "tar": pack_tar}[archive.format](archive, out)
    return out.getvalue()


def pack_gzip(archive, out):
    [member] = archive.members
    with gzip.GzipFile("name"[: archive.packing], "wb", fileobj=out, mtime=member.time) as file:
        file.write(pack(member.contents))


def pack_ar(archive, out):
    out.write(b"!<arch>\n")
    for member in archive.members:
        body = member.name.encode() + pack(member.contents)
        fields = f"#1/{len(member.name):<13}{member.time:<12}{archive.packing:<6}0     "
        out.write(f"{fields}{member.mode:<8o}{len(body):<10}`\n".encode())
        out.write(body + b"\n" * (len(body) % 2))


def pack_zip(archive, out):
    with zipfile.ZipFile(out, "w") as file:
        for member in archive.members:
            slash = "/" if member.kind == "a folder" else ""
            info = zipfile.ZipInfo(member.name + slash, time.gmtime(member.time)[:6])
            info.external_attr = (member.mode | (0o120000 if member.target else 0)) << 16
            info.compress_type = zipfile.ZIP_DEFLATED if archive.packing else zipfile.ZIP_STORED
            with file.open(info, "w", force_zip64=archive.packing == 2) as entry:
                entry.write(member.target.encode() or pack(member.contents))


def pack_tar(archive, out):
    format = [tarfile.USTAR_FORMAT, tarfile.GNU_FORMAT, tarfile.PAX_FORMAT][archive.packing]
    with tarfile.open(fileobj=out, mode="w", format=format) as file:
        for member in archive.members:
            data = pack(member.contents)
            info = tarfile.TarInfo(member.name)
            info.type, info.size, info.linkname = TAR_TYPES[member.kind], len(data), member.target
            info.mode, info.mtime = member.mode, member.time
            file.addfile(info, io.BytesIO(data))


def by_name(archive):
    members = {}
    for at, member in enumerate(archive.members):
        number = 1 + sum(earlier.name == member.name for earlier in archive.members[:at])
        members[member.name if number == 1 else f"{member.name} ({number})"] = member
    return members


def line(steps, words):
    following = steps[1:] + ["(unpacked)"]
    shown = [step for step, next in zip(steps, following) if step != "(unpacked)" or step == next]
    return f"{' > '.join(shown)}: {words}"


def date(seconds):
    return time.strftime("%Y-%m-%d %H:%M:%S", time.gmtime(seconds))


def expected(steps, was, now):
    if pack(was) == pack(now):
        return []
    if isinstance(was, bytes) or isinstance(now, bytes) or was.format != now.format:
        return [line(steps, "contents differ")]

    old, new, lines = by_name(was), by_name(now), []
    for name in {**old, **new}:
        a, b, here = old.get(name), new.get(name), steps + [name]
        kinds = [member.kind if member else "missing" for member in (a, b)]
        if kinds[0] != kinds[1]:
            lines.append(line(here, f"was {kinds[0]}, is {kinds[1]}"))
            continue
        lines += expected(here, a.contents, b.contents)
        if a.mode != b.mode:
            lines.append(line(here, f"mode was {a.mode:04o}, is {b.mode:04o}"))
        if a.target != b.target:
            lines.append(line(here, "link target differs"))
        if a.time != b.time:
            lines.append(line(here, f"time was {date(a.time)}, is {date(b.time)}"))
    if [name for name in old if name in new] != [name for name in new if name in old]:
        lines.append(line(steps, "members are in another order"))
    return lines or [line(steps, "packed differently")]


def damaged(data):
    data = bytearray(data)
    for _ in range(rng.randrange(3)):
        at = rng.choice([at for at, byte in enumerate(data) if byte] or [0])
        data[at : at + rng.choice([0, 1, 1, 1, 4, 9999])] = rng.choice([b"\0", b"9", b"\xff" * 4])
    return bytes(data)


# Returns the first line of each difference, when the pairs' bytes are what two builds write.
def replay(name, pairs):
    for side, mask in enumerate(["0022", "0007"]):
        os.makedirs(f"{name}/{mask}")
        for number, pair in enumerate(pairs):
            with open(f"{name}/{mask}/{number}", "wb") as file:
                file.write(pair[side])

    build = "mask=$(umask); umask 022; cp $mask/* ."
    options = ["--replay", "umask", "--pause", "0s", "--scratch", "."]
    run = subprocess.run(
        [os.environ["PROGRAM"], *options, name, "sh", "-c", build], capture_output=True, text=True
    )
    assert run.returncode == 1 and not run.stderr, run.stderr
    lines = run.stdout.split("\n")[1:-4]
    return [text[2:].split(" from ")[0] for text in lines if not text.startswith("   ")]


pairs = []
for _ in range(1500):
    first = new_archive(0)
    second = copy.deepcopy(first)
    alter(second, 0)
    pairs.append((first, second))

wanted = [text for number, pair in enumerate(pairs) for text in expected([str(number)], *pair)]
found = replay("sound", [(pack(was), pack(now)) for was, now in pairs])
assert sorted(found) == sorted(wanted), sorted(set(found) ^ set(wanted))[:20]

broken = [(damaged(pack(was)), damaged(pack(now))) for was, now in pairs]
listed = {int(text.split()[0].rstrip(":")) for text in replay("damaged", broken)}
assert listed == {number for number, (was, now) in enumerate(broken) if was != now}
