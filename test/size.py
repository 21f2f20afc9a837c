#!/usr/bin/env python3
# Runs the built program, $PROGRAM, on three very large cafés: one that's busy, one with a million
# of every piece, and one with half of its games off the shelf.
import datetime, json, os, random, subprocess, time

NIGHTS = [str(datetime.date(2024, 1, 1) + datetime.timedelta(days)) for days in range(1095)]
DRIFTING = {f"game {number}" for number in range(250)}


def new_box(name, full):
    pieces = [
        {"name": f"piece {kind}", "grams": random.randint(5, 150) / 10, "full": full, "minimum": 2}
        for kind in range(60)
    ]
    box = {"name": name, "pieces": pieces, "history": []}
    count_everything(box, NIGHTS[0], full, 5000)
    return box


def count_everything(box, night, number, grams):
    box["contents"] = counts = {piece["name"]: number for piece in box["pieces"]}
    box["expected"] = grams
    count = {"night": night, "counts": counts, "expected": grams, "is_fresh_weight": True}
    box["history"].append({"counted": count})


def weigh(box, night, table, grams):
    box["history"].append({"weighed": {"night": night, "table": table, "grams": grams}})


def last_grams(box):
    return box["history"][-1].get("weighed", {"grams": box["expected"]})["grams"]


def large_cafe(full):
    """Returns the records of 1,000 boxes that have `full` of each of 60 kinds of piece, with 200
    weighings a night for three years and 200 finds. The boxes in DRIFTING are left losing or
    gaining weight."""
    random.seed(1)
    boxes = [new_box(f"game {number}", full) for number in range(1000)]
    for night in NIGHTS:
        for box in random.sample(boxes, 200):
            grams = last_grams(box)
            if box["name"] in DRIFTING and random.random() < 0.1:
                grams += random.randint(-12, 8)
            weigh(box, night, random.randint(1, 30), grams)

    finds = [
        {"number": n, "what": "cube", "grams": random.randint(5, 150) / 10, "night": NIGHTS[-1]}
        for n in range(1, 201)
    ]
    by_name = {box["name"]: box for box in boxes}
    return {"tolerance": 1, "boxes": by_name, "finds": finds, "finds_ever": 200}


def save(cafe):
    with open("boxes.json", "w") as file:
        json.dump(cafe, file)


def run(*arguments):
    began = time.monotonic()
    output = subprocess.check_output([os.environ["PROGRAM"], *arguments], text=True, timeout=50)
    print(f"  {arguments[0]}: {time.monotonic() - began:.2f} s")
    return output


def check_busy_cafe():
    """Runs each of an evening's commands."""
    save(large_cafe(full=4))
    assert run("weigh", "game 999", "5000") == "game 999 weighs right.\n"
    assert "off the shelf" in run("count", "game 999", "piece 0=1")
    assert len(run("shelf").splitlines()) == 999
    assert "piece 0=1" in run("show", "game 999")
    assert run("found", "cube", "2").startswith("Find 201")
    tonight = run("tonight")
    assert tonight.count("has been off since") == 5 and "For another night" in tonight, tonight


def check_million_of_every_piece():
    """There's a handful of every kind to try, and each has to be found without counting up to it.
    One game has spilled nearly all of its beads, and half of those have been swept up."""
    save(large_cafe(full=1_000_000))
    with open("beads.csv", "w") as file:
        file.write("piece,grams,full,minimum\nbead,0.9,1000000,2\n")

    run("add", "Beads", "beads.csv", "--grams", "1000000")
    run("weigh", "Beads", "100000.9")
    run("weigh", "Beads", "100000.9")
    run("found", "beads", "450000", "--pieces", "500000")
    tonight = run("tonight", "--top", "1000")
    assert "Beads is 899999.1 g light" in tonight, tonight
    hints = tonight.split("Beads is ")[1].splitlines()
    assert hints[0].endswith("It may be unplayable."), hints[0]
    assert hints[1] == (
        "    - 500000 × bead dropped on the floor (find 201, beads), and 499999 × bead missing"
    ), hints[1]


def check_half_off_the_shelf():
    """Half of the games are counted down from a million of every piece to one, on a night when the
    rest gain 4.5 g."""
    cafe = large_cafe(full=1_000_000)
    cafe["finds"] = []
    for number, box in enumerate(cafe["boxes"].values()):
        grams = last_grams(box) + (-50 if number % 2 else 4.5)
        weigh(box, "2026-12-31", number // 2 % 30, grams)
        if number % 2:
            count_everything(box, "2026-12-31", 1, grams)
    cafe["boxes"]["game 999"]["pieces"][0]["grams"] = 0.001
    save(cafe)

    tips = run("tonight").split("Off the shelf until restocked:\n")[1].split("  game 999: ")[1]
    beside = [number for number in range(250, 1000, 2) if number // 2 % 30 in (18, 19, 20)]
    line = tips.splitlines()[1]
    assert line.startswith("    - for its piece 0, try "), line
    named = line.split(" try ")[1].split(", ")
    steady = [entry for entry in named if entry.split(" (")[0] not in DRIFTING]
    assert steady == [f"game {number} (4.5 g heavy)" for number in beside], line


for check in [check_busy_cafe, check_million_of_every_piece, check_half_off_the_shelf]:
    print(check.__name__)
    check()
