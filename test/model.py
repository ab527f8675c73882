#!/usr/bin/env python3
"""Runs the built program, $PROGRAM, on made-up wholesalers, and reads the pages that it writes.

Every day and quantity is compared with a slow model of the rules in README.md, which tries every
allowed choice of deals. Days and amounts are few, so that deals often overlap, touch and tie.
"""
import csv
import filecmp
import html
import itertools
import math
import os
import random
import re
import subprocess
from datetime import date, datetime, timedelta
from fractions import Fraction

DAYS = [date(2028, 2, 25) + timedelta(n) for n in range(8)]  # These include a leap day.
QUANTITIES = [*range(1, 10), 10**6]  # No minimum is above 8 cases.
KINDS = ["contract", "quantity", "promotion", "rebate"]
DEAL_COLUMNS = ("customer group product category price percent_off amount_off "
                "min_cases min_units from to").split()
FIGURES = {"list_price": "list_percent", "cost": "cost_percent"}
CHANGE_COLUMNS = ["product", "category", "from", *FIGURES, *FIGURES.values()]
# Slips, and words that a deal may use in another sense.
OTHER_NAMES = ["cafse", "cafes, north", "cafes", "cans", "everyone", "ann", "A"]
# Shops may share a name, or have one that looks like another's with its id.
SHOP_NAMES = ["Corner Market", "Corner Market", "Corner Market (bo)", "ann", "</h1>Bo & Cy's"]
# Whether each name is one that's warned of. Two aren't UTF-8, and sort differently as text.
STRAY_FILES = {b"changes (1).csv": True, b"Old.CSV": True, b"a\nb.cSv": True, b"\x80.csv": True,
               b"\xff.csv": True, "é.csv".encode(): True, b".hidden.csv": False, b".csv": False,
               b"changes.csv.txt": False, b"csv": False, b"folder.csv/changes.csv": False}
BOOK_HEADINGS = ("Product", "Dates", "Cases", "Price per case")
COPY_HEADINGS = (*BOOK_HEADINGS, "Cost", "Margin", "Of price", "Reason")


def make_deal(rng, id, kind):
    deal = {"id": id, "kind": kind}
    deal.update([rng.choice([("customer", "ann"), ("customer", "bo"), ("group", "north"),
                             ("group", "cafes"), ("group", "everyone"), ("group", "everyone")])])
    deal.update([rng.choice([("product", "A"), ("product", "B"), ("category", "cans"),
                             ("category", "everything")])])
    deal.update([rng.choice([("price", rng.choice(["9.00", "9.50", "8.55", "11.00"])),
                             ("percent_off", rng.choice(["5", "10", "5.01", "12.5"])),
                             ("amount_off", rng.choice(["0.50", "1.00", "0.01", "3.50"]))])])
    if "amount_off" in deal and rng.random() < 0.05:
        deal["amount_off"] = "9.50"  # Combined with another deal, this may leave nothing to pay.
    deal.update(rng.choice([{}, {"min_cases": rng.randint(1, 8)}, {"min_units": rng.randint(1, 8)}]))
    dates = sorted(DAYS[0] + timedelta(rng.randint(-2, 9)) for _ in range(2))
    deal.update((end, day) for end, day in zip(["from", "to"], dates) if rng.random() < 0.7)
    return deal


def split_by_date(rng, deal):
    """Sometimes writes a deal as two lines with one id, which mustn't split a reason."""
    day = rng.choice(DAYS)
    if rng.random() < 0.3 and deal.get("from", day) <= day < deal.get("to", date.max):
        return [{**deal, "to": day}, {**deal, "from": day + timedelta(1)}]
    return [deal]


def make_changes(rng, categories):
    """Returns None for no file. Rows often share a date, but not a figure and a scope as well."""
    if rng.random() < 0.25:
        return None
    scopes = [("product", code) for code in "ABC"] + [("category", name) for name in categories]
    dates = [DAYS[0] + timedelta(n) for n in rng.sample(range(-2, 10), 4)]
    changes = []
    for scope, day in rng.sample(list(itertools.product(scopes, dates)), rng.randint(0, 12)):
        cells = []
        for figure, amounts in [("list_price", ["10.00", "10.10", "9.00", "12.00"]),
                                ("cost", ["8.00", "9.00", "9.50", "0.00"])]:
            percents = ["5", "-5", "0", "12.5", "0.01"]
            if rng.random() < 0.03:
                percents = ["-99.99", "20000000000000"]  # These may take a figure out of range.
            cells.append(rng.choice([(figure, rng.choice(amounts)),
                                     (FIGURES[figure], rng.choice(percents))]))
        rows = rng.choice([[cells[:1]], [cells[1:]], [cells], [cells[:1], cells[1:]]])
        changes += [dict([scope, ("from", day), *row]) for row in rows]
    rng.shuffle(changes)
    return changes


def make_wholesaler(rng):
    products = [{"product": code, "name": code, "category": category, "case_size": size,
                 "cost": rng.choice(["6.00", "8.00", "9.00"]),
                 "list_price": rng.choice(["10.00", "10.10", "9.99"])}
                for code, category, size in [("A", "cans", 1), ("B", "cans", 3), ("C", "", 2)]]
    customers = [{"customer": id, "groups": groups}
                 for id, groups in [("ann", "north;cafes"), ("bo", "north"), ("cy", "")]]
    kinds = KINDS + rng.choices(KINDS, k=rng.randint(0, 10))
    deals = [make_deal(rng, f"D{n}", kind) for n, kind in enumerate(kinds)]
    rng.shuffle(deals)
    combinations = [rng.sample(KINDS, rng.randint(2, 4)) for _ in range(rng.randint(0, 3))]
    combinations += [[kind] for kind in KINDS[1:] if not any(kind in row for row in combinations)]
    deals = [line for deal in deals for line in split_by_date(rng, deal)]
    for customer in customers:
        more = rng.choices([*OTHER_NAMES, "everything", ""], k=rng.randint(0, 4))
        customer["groups"] = ";".join([customer["groups"], *more])
    products[-1]["category"] = rng.choice(["", "", *OTHER_NAMES])
    changes = make_changes(rng, sorted({"everything", *(p["category"] for p in products)} - {""}))
    if rng.random() < 0.75:
        for customer in customers:
            customer["round_to"] = rng.choice(["", "0.01", "0.05", "0.10", "0.07", "0.5", "1", "3.00"])
    for customer in customers:
        customer["name"] = rng.choice(SHOP_NAMES)
    return products, customers, deals, combinations, changes


def save(folder, products, customers, deals, combinations, changes):
    os.mkdir(folder)
    for name, columns, rows in [
        ("catalog", products[0], products),
        ("customers", customers[0], customers),
        ("contracts", ["id", *DEAL_COLUMNS], [d for d in deals if d["kind"] == "contract"]),
        ("discounts", ["id", "kind", *DEAL_COLUMNS], [d for d in deals if d["kind"] != "contract"]),
        ("combinations", ["kinds"], [{"kinds": " + ".join(row)} for row in combinations]),
        ("changes", CHANGE_COLUMNS, changes),
    ]:
        if rows is None:
            continue
        with open(f"{folder}/{name}.csv", "w", newline="") as file:
            writer = csv.DictWriter(file, list(columns), extrasaction="ignore")
            writer.writeheader()
            writer.writerows(rows)


def catalogs(product, changes):
    """Maps each day to the product with that day's figures. Also returns the bad rows' lines."""
    today = {**product, **{figure: Fraction(product[figure]) for figure in FIGURES}}
    by_day, bad_lines = {}, set()
    for day in [DAYS[0] + timedelta(n) for n in range(-2, 10)]:
        for figure, percent in FIGURES.items():
            rows = [(line, row) for column, name in [("product", product["product"]),
                                                     ("category", product["category"]),
                                                     ("category", "everything")]
                    for line, row in enumerate(changes or [], 2)
                    if row["from"] == day and row.get(column) == name
                    and (figure in row or percent in row)]
            for line, row in rows[:1]:
                if figure in row:
                    value = Fraction(row[figure])
                else:
                    cents = today[figure] * (100 + Fraction(row[percent]))
                    value = Fraction(math.ceil(cents - Fraction(1, 2)), 100)
                if value >= 10**12 or (value == 0 and figure == "list_price"):
                    bad_lines.add(line)
                else:
                    today = {**today, figure: value}
        by_day[day] = today
    return by_day, bad_lines


def applies(deal, customer, product, day, cases):
    return ((deal.get("customer") == customer["customer"]
             or deal.get("group") in ["everyone", *customer["groups"].split(";")])
            and (deal.get("product") == product["product"]
                 or deal.get("category") in ["everything", product["category"]])
            and deal.get("from", day) <= day <= deal.get("to", day)
            and cases >= deal.get("min_cases", 0)
            and cases * product["case_size"] >= deal.get("min_units", 0))


def price_after(product, deals):
    price = Fraction(product["list_price"])
    for deal in deals:
        if "price" in deal:
            price = min(price, Fraction(deal["price"]))
        elif "amount_off" in deal:
            price = max(price - Fraction(deal["amount_off"]), 0)
        else:
            cents_off = math.floor(price * Fraction(deal["percent_off"]) + Fraction(1, 2))
            price -= Fraction(cents_off, 100)
    return price


def rounded_down(price, customer):
    multiple = Fraction(customer.get("round_to") or "0.01")
    return price - price % multiple


def choices(deals, combinations, customer, product, day, cases):
    """Maps the ids of each allowed choice of deals to its unrounded price, in the order for ties."""
    usable = [deal for deal in deals if applies(deal, customer, product, day, cases)]
    usable.sort(key=lambda deal: ("product" not in deal, deal.get("category") == "everything",
                                  deal["kind"] != "contract"))
    found = [[]] + [[deal] for deal in usable]
    for kinds in combinations:
        options = [[None] + [deal for deal in usable if deal["kind"] == kind] for kind in kinds]
        found += [[deal for deal in reversed(picks) if deal]
                  for picks in itertools.product(*reversed(options))]
    return {tuple(deal["id"] for deal in used): price_after(product, used) for used in found}


def read_days(text):
    ends = [datetime.strptime(end, "%d %b %Y").date() for end in text.split(" – ")]
    return [ends[0] + timedelta(n) for n in range((ends[-1] - ends[0]).days + 1)]


def read_cases(text):
    ends = [int(end) for end in re.findall(r"\d+", text)]
    last = math.inf if text.endswith("or more") else ends[-1]
    return [cases for cases in QUANTITIES if ends[0] <= cases <= last]


def lay_out(section, width):
    """Places a table's cells as a browser does, repeating each in every row that it spans."""
    columns = [[] for _ in range(width)]
    for at, row in enumerate(re.findall(r"<tr>(.*?)</tr>", section)):
        cells = re.findall(r"<t[hd](?: rowspan='(\d+)')?[^>]*>(.*?)</t[hd]>", row)
        free = [column for column in columns if len(column) == at]
        assert len(cells) == len(free), f"cells are under the wrong headings: {row}"
        for column, (span, text) in zip(free, cells):
            column += [re.sub(r"</?(b|strong)>|(?<=\d),(?=\d)", "", text)] * int(span or 1)
    assert all(len(column) == at + 1 for column in columns), "a cell runs past its product"
    return list(zip(*columns))


def read_page(path, headings):
    """Maps each product to a list of (days, steps), where a step is a row's other cells."""
    with open(path, encoding="utf-8") as file:
        top, *bodies = file.read().split("<tbody>")
    assert lay_out(top, len(headings)) == [headings]
    ladders = {}
    for body in bodies:
        for (name, dates), rows in itertools.groupby(lay_out(body, len(headings)), lambda r: r[:2]):
            ladder = ladders.setdefault(re.search(r"<small>(\w+),", name)[1], [])
            ladder.append((read_days(dates), [row[2:] for row in rows]))
    return ladders


def check_titles(out, customers):
    """Each page says whose it is, in its title and its heading, and no two say the same."""
    titles = []
    for customer in customers:
        id = customer["customer"]
        for page, copy in [(f"customers/{id}.html", "Price book"),
                           (f"representatives/{id}.confidential.html", "Representative's copy")]:
            with open(f"{out}/{page}", encoding="utf-8") as file:
                title, heading = map(html.unescape, re.findall("<(?:title|h1)>([^<]*)", file.read()))
            assert title not in titles, f"two pages are headed {title}"
            assert title == heading == f"{copy} for {customer['name']} ({id})", (title, heading)
            titles.append(title)


def check_ladder(customer, ladder, allowed):
    assert [day for days, _ in ladder for day in days] == DAYS
    assert all(a[1] != b[1] for a, b in zip(ladder, ladder[1:])), "periods aren't merged"
    for days, steps in ladder:
        assert [cases for text, _ in steps for cases in read_cases(text)] == QUANTITIES
        assert all(Fraction(a[1]) > Fraction(b[1]) for a, b in zip(steps, steps[1:]))
        for text, price in steps:
            for cell in itertools.product(days, read_cases(text)):
                lowest = rounded_down(min(allowed[cell].values()), customer)
                assert Fraction(price) == lowest, (cell, price, allowed[cell])


def check_margins(product_on, days, price, *cells):
    stretches = [(list(same), cost) for cost, same in
                 itertools.groupby(days, lambda day: product_on[day]["cost"])]
    if len(stretches) == 1:
        lines = [cells]
    else:
        assert all(re.fullmatch("(<div>.*?</div>)+", cell) for cell in cells)
        lines = zip(*(re.findall("<div>(.*?)</div>", cell) for cell in cells), strict=True)
    for (own_days, own_cost), (cost, margin, percent) in zip(stretches, lines, strict=True):
        if len(stretches) > 1:
            label, cost = re.fullmatch("<i>(.*):</i> (.*)", cost).groups()
            assert read_days(label) == own_days
        exact = Fraction(price) - own_cost
        assert re.fullmatch(r"\d+\.\d\d", cost) and Fraction(cost) == own_cost
        assert Fraction(margin.split()[0]) == exact and margin.endswith("below cost") == (exact < 0)
        assert abs(Fraction(percent.rstrip("%")) - 100 * exact / Fraction(price)) <= Fraction(1, 20)


def check_details(product_on, days, step, allowed):
    text, price, cost, margin, percent, reasons = step
    check_margins(product_on, days, price, cost, margin, percent)

    explained, parts = [], {}
    for label, working in re.findall(r"<div>(?:<i>(.*?):</i> )?(.*?)</div>", reasons):
        own_days, _, own_cases = label.partition("cases ")
        parts.setdefault(own_days.rstrip(", "), []).append((own_cases, working))
        ids = tuple(re.findall(r"D\d+", working))
        for cell in itertools.product(read_days(own_days.rstrip(", ")) if own_days else days,
                                      read_cases(own_cases or text)):
            shown = [Fraction(amount) for amount in re.findall(r"(?:List|→) ([\d.]+)", working)]
            after_deals = [allowed[cell][ids[:n]] for n in range(len(ids) + 1)]
            rounding = [Fraction(price)] if Fraction(price) < after_deals[-1] else []
            assert shown == after_deals + rounding, working
            assert working.endswith(" (rounded down)") == bool(rounding), working
            assert shown[-1] == Fraction(price), working
            assert ids == min(allowed[cell], key=allowed[cell].get), (working, allowed[cell])
            explained.append(cell)
    assert sorted(explained) == list(itertools.product(days, read_cases(text)))
    parts = list(parts.values())
    assert all(a != b for a, b in zip(parts, parts[1:])), "dates with the same reasons are split"
    assert all(a[1] != b[1] for part in parts for a, b in zip(part, part[1:])), "a reason is split"


def name_warnings(products, customers, deals):
    """A line for each group and then each category that no deal names, as they first appear."""
    lines = []
    for column, exempt, given in [
        ("group", ["", "everyone"], [(c["customer"], c["groups"].split(";")) for c in customers]),
        ("category", [""], [(p["product"], [p["category"]]) for p in products]),
    ]:
        for name in dict.fromkeys(name for _, names in given for name in names):
            if name not in exempt and all(deal.get(column) != name for deal in deals):
                first, *others = [id for id, names in given if name in names]
                lines.append(f'warning: no deal names the {column} "{name}", given to {first}'
                             + (f" and {len(others)} more" if others else ""))
    return lines


def add_stray_files(folder, rng):
    """Returns their warnings."""
    names = rng.sample(list(STRAY_FILES), rng.randint(0, 5))
    for path in [os.path.join(folder.encode(), name) for name in names]:
        os.makedirs(os.path.dirname(path), exist_ok=True)
        open(path, "w").close()
    shown = [re.sub(r"\\x(..)", r"\\x{\1}", name.decode(errors="backslashreplace")).replace("\n", r"\x0a")
             for name in sorted(names) if STRAY_FILES[name]]
    return [f'warning: the file "{name}" wasn\'t read' for name in shown]


def after_losses(run):
    return list(itertools.dropwhile(lambda line: "below cost" in line, run.stderr.splitlines()))


def write_books(folder, out, days, *options):
    return subprocess.run([os.environ["PROGRAM"], folder, f"--from={days[0]}", f"--to={days[-1]}",
                           f"--out={out}", *options], capture_output=True, text=True)


def check_costs_are_hidden(seed, products, customers, deals, combinations, changes):
    rows = [{column: cell for column, cell in row.items() if not column.startswith("cost")}
            for row in changes or [] if "list_price" in row or "list_percent" in row]
    save(f"costless{seed}", products, customers, deals, combinations, rows or None)
    assert write_books(f"costless{seed}", f"same{seed}", DAYS).returncode == 0
    for page in [f"customers/{customer['customer']}.html" for customer in customers]:
        assert filecmp.cmp(f"out{seed}/{page}", f"same{seed}/{page}", shallow=False)


def check_rounding_is_own(seed, products, customers, deals, combinations, changes):
    """Takes the column away, which mustn't change a page of a shop that doesn't round."""
    plain = [{column: cell for column, cell in customer.items() if column != "round_to"}
             for customer in customers]
    save(f"plain{seed}", products, plain, deals, combinations, changes)
    assert write_books(f"plain{seed}", f"unrounded{seed}", DAYS).returncode == 0
    for id in [c["customer"] for c in customers if c.get("round_to") in ["", "0.01"]]:
        for page in [f"customers/{id}.html", f"representatives/{id}.confidential.html"]:
            assert filecmp.cmp(f"out{seed}/{page}", f"unrounded{seed}/{page}", shallow=False)


def check(seed):
    wholesaler = make_wholesaler(random.Random(seed))
    products, customers, deals, combinations, changes = wholesaler
    save(f"in{seed}", *wholesaler)
    file_warnings = add_stray_files(f"in{seed}", random.Random(seed))
    run = write_books(f"in{seed}", f"out{seed}", DAYS)
    dated = {product["product"]: catalogs(product, changes) for product in products}
    if bad_lines := sorted({line for _, lines in dated.values() for line in lines}):
        assert run.returncode == 1 and not os.path.exists(f"out{seed}"), run
        assert [line.partition(" it takes the ")[0] for line in run.stderr.splitlines()] == [
            f"changes.csv: line {line}:" for line in bad_lines], (run, bad_lines)
        return "bad changes"

    model = {(customer["customer"], code):
             {(day, cases): choices(deals, combinations, customer, product_on[day], day, cases)
              for day, cases in itertools.product(DAYS, QUANTITIES)}
             for customer in customers for code, (product_on, _) in dated.items()}
    lowest = [(min(prices.values()), customer) for customer in customers for code in dated
              for prices in model[customer["customer"], code].values()]
    if any(rounded_down(price, customer) == 0 for price, customer in lowest):
        assert run.returncode == 1 and "would pay nothing" in run.stderr, run
        assert not os.path.exists(f"out{seed}") and "warning" not in run.stderr
        if any(price == 0 for price, _ in lowest):
            return "refused"
        assert " down to a multiple of " in run.stderr, run
        return "rounded to nothing"

    assert run.returncode == 0, run
    narrow = write_books(f"in{seed}", f"narrow{seed}", DAYS[:1], "--customer=cy")
    warnings = name_warnings(products, customers, deals) + file_warnings
    assert after_losses(run) == after_losses(narrow) == warnings, (run, narrow, warnings)
    check_titles(f"out{seed}", customers)
    for customer in customers:
        id = customer["customer"]
        book = read_page(f"out{seed}/customers/{id}.html", BOOK_HEADINGS)
        copy = read_page(f"out{seed}/representatives/{id}.confidential.html", COPY_HEADINGS)
        assert list(book) == list(copy) == [product["product"] for product in products]
        for product in products:
            code = product["product"]
            check_ladder(customer, book[code], model[id, code])
            assert book[code] == [(days, [step[:2] for step in steps]) for days, steps in copy[code]]
            for days, steps in copy[code]:
                for step in steps:
                    check_details(dated[code][0], days, step, model[id, code])
        losses = sum("below cost" in str(ladder) for ladder in copy.values())
        assert re.findall(rf"{id} can buy (\d+)", run.stderr) == ([str(losses)] if losses else [])
    check_costs_are_hidden(seed, *wholesaler)
    check_rounding_is_own(seed, *wholesaler)
    return "written"


outcomes = []
for seed in range(200):
    try:
        outcomes.append(check(seed))
    except Exception:
        print(f"seed {seed} failed")
        raise
assert set(outcomes) == {"written", "refused", "rounded to nothing", "bad changes"}
print(f"{outcomes.count('written')} sets of books, {outcomes.count('refused')} refusals, "
      f"{outcomes.count('rounded to nothing')} prices rounded to nothing and "
      f"{outcomes.count('bad changes')} files of bad changes agree")
