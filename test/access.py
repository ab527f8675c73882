#!/usr/bin/env python3
"""Gives the built program, $PROGRAM, empty folders with made-up groups, modes and access lists.

Each has to come out of the run as it went in. A model of Linux's rules says who can read the books.
"""
import errno
import itertools
import os
import random
import struct
import subprocess
import sys

ACCESS, DEFAULT = "system.posix_acl_access", "system.posix_acl_default"
OWNER, USER, OWN_GROUP, GROUP, MASK, OTHERS = 1, 2, 4, 8, 16, 32  # The tags of a list's entries.
READ, ENTER = 4, 1
GROUPS = sorted({os.getegid(), *([50, 100] if os.geteuid() == 0 else os.getgroups()[:2])})
USERS = [61001, 61002]
PEOPLE = [(user, groups) for user in USERS
          for n in range(len(GROUPS) + 1) for groups in itertools.combinations(GROUPS, n)]
BOOKS = ["customers/sol.html", "representatives/sol.confidential.html"]


def make_list(rng):
    rights = lambda: rng.choice([0, 0, 0, 4, 5, 5, 5, 5, 7, 7, 1])
    entries = [(OWNER, 7, -1), (USER, rights(), USERS[0]), (OWN_GROUP, rights(), -1),
               (GROUP, rights(), rng.choice(GROUPS)), (MASK, rights(), -1), (OTHERS, rights(), -1)]
    return struct.pack("<I", 2) + b"".join(struct.pack("<HHi", *entry) for entry in entries)


def make_folder(path, rng):
    os.mkdir(path)
    for name in lists_of(path):
        if rng.random() < 0.7:  # The others were passed on by the folder above.
            os.removexattr(path, name)
    os.chown(path, -1, rng.choice(GROUPS))
    os.chmod(path, rng.choice([0, 0, 0o2000, 0o1000]) | 0o700
             | rng.choice([0, 1, 4, 5, 5, 7]) << 3 | rng.choice([0, 0, 1, 4, 5, 7]))
    for name in [ACCESS, DEFAULT]:
        if rng.random() < 0.3:
            os.setxattr(path, name, make_list(rng))


def lists_of(path):
    return {name: os.getxattr(path, name) for name in os.listxattr(path) if name in [ACCESS, DEFAULT]}


def access_of(path):
    found = os.stat(path)
    return found.st_uid, found.st_gid, oct(found.st_mode), lists_of(path)


def entries_of(path):
    return list(struct.iter_unpack("<HHi", lists_of(path).get(ACCESS, b"")[4:]))


def may(person, right, path):
    user, groups = person
    found = os.stat(path)
    group_bits, entries = found.st_mode >> 3 & 7, entries_of(path)
    if not entries or not group_bits:
        entries = [(OWN_GROUP, group_bits, -1)]
    matches = [bits for tag, bits, id in entries if (tag, id) == (USER, user)] or [
        bits for tag, bits, id in entries
        if tag == OWN_GROUP and found.st_gid in groups or tag == GROUP and id in groups]
    return any(bits & group_bits & right for bits in matches) if matches else found.st_mode & right


def readers(folder, book):
    steps = [(ENTER, folder), (ENTER, f"{folder}/{os.path.dirname(book)}"), (READ, f"{folder}/{book}")]
    return {person for person in PEOPLE if all(may(person, *step) for step in steps)}


def readers_if_made_by_hand(folder, book):
    os.mkdir(f"{folder}/{os.path.dirname(book)}")
    open(f"{folder}/{book}", "w").close()
    found = readers(folder, book)
    os.remove(f"{folder}/{book}")
    os.rmdir(f"{folder}/{os.path.dirname(book)}")
    return found


def check(seed):
    rng = random.Random(seed)
    above, out = f"above{seed}", f"above{seed}/books"
    make_folder(above, rng)
    make_folder(out, rng)
    os.umask(rng.choice([0o022, 0o022, 0o002, 0o027, 0o077]))
    before = access_of(above), access_of(out)
    let_in = {person for person in PEOPLE if may(person, READ, out)}
    expected = {book: readers_if_made_by_hand(out, book) & let_in for book in BOOKS}

    run = subprocess.run([os.environ["PROGRAM"], "in", "--from=2027-01-01", "--to=2027-01-31",
                          f"--out={out}{rng.choice(['', '/'])}"], capture_output=True, text=True)
    assert (access_of(above), access_of(out)) == before, (before, access_of(out))
    assert os.listdir(above) == ["books"]
    if any(bits & (READ | ENTER) == ENTER for _, bits, _ in entries_of(out)):
        assert run.returncode == 3 and "a new folder inside it" in run.stderr, run
        assert os.listdir(out) == []
        return "refused"

    assert run.returncode == 0 and run.stderr == "", run
    for book in BOOKS:
        assert expected[book] <= readers(out, book) <= let_in, (before, book, readers(out, book))
    return "written"


os.mkdir("in")
for name, text in [("catalog", "product,name,case_size,cost,list_price\nTEA,Tea,12,8.00,10.00"),
                   ("customers", "customer,name\nsol,Cafe Sol"),
                   ("contracts", "id"), ("discounts", "id,kind"), ("combinations", "kinds")]:
    with open(f"in/{name}.csv", "w") as file:
        print(text, file=file)

try:
    os.setxattr("in", DEFAULT, make_list(random.Random(0)))
except OSError as error:
    if error.errno != errno.EOPNOTSUPP:
        raise
    with open(os.environ["SKIP_FILE"], "w") as file:
        print("this disk has no access lists", file=file)
    sys.exit()

outcomes = []
for seed in range(400):
    try:
        outcomes.append(check(seed))
    except Exception:
        print(f"seed {seed} failed")
        raise
assert set(outcomes) == {"written", "refused"}
print(f"{outcomes.count('written')} folders were filled and {outcomes.count('refused')} refused")
