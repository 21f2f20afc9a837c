#!/usr/bin/env python3
# Runs the built program on a very large café: 1,000 boxes of 60 kinds of piece, with 200 weighings
# a night for three years, 200 finds, and a quarter of the boxes left losing or gaining weight.
import datetime, json, os, random, subprocess, time

random.seed(1)
start = datetime.date(2024, 1, 1)
nights = [str(start + datetime.timedelta(days)) for days in range(1095)]
boxes, grams = {}, {}
for number in range(1000):
    name = f"game {number}"
    pieces = [
        {"name": f"piece {kind}", "grams": random.randint(5, 150) / 10, "full": 4, "minimum": 2}
        for kind in range(60)
    ]
    counts = {piece["name"]: 4 for piece in pieces}
    first = {"night": nights[0], "counts": counts, "expected": 5000, "is_fresh_weight": True}
    boxes[name] = {
        "name": name, "pieces": pieces, "contents": counts, "expected": 5000,
        "history": [{"counted": first}],
    }
    grams[name] = 5000

names = list(boxes)
drifting = set(names[:250])
for night in nights:
    for name in random.sample(names, 200):
        if name in drifting and random.random() < 0.1:
            grams[name] += random.randint(-12, 8)
        weighing = {"night": night, "table": random.randint(1, 30), "grams": grams[name]}
        boxes[name]["history"].append({"weighed": weighing})

finds = [
    {"number": number, "what": "cube", "grams": random.randint(5, 150) / 10, "night": nights[-1]}
    for number in range(1, 201)
]
with open("boxes.json", "w") as file:
    json.dump({"tolerance": 1, "boxes": boxes, "finds": finds, "finds_ever": 200}, file)


def run(*arguments):
    began = time.monotonic()
    output = subprocess.check_output([os.environ["PROGRAM"], *arguments], text=True, timeout=50)
    print(f"{arguments[0]}: {time.monotonic() - began:.2f} s")
    return output


assert run("weigh", "game 999", "5000") == "game 999 weighs right.\n"
assert "off the shelf" in run("count", "game 999", "piece 0=1")
assert len(run("shelf").splitlines()) == 999
assert "piece 0=1" in run("show", "game 999")
assert run("found", "cube", "2").startswith("Find 201")
tonight = run("tonight")
assert tonight.count("has been off since") == 5 and "For another night" in tonight, tonight

# A million of every piece gives a handful of every kind to try, and each is found without counting
# up to it. One game has spilled nearly all of its beads, and half of those have been swept up.
for box in boxes.values():
    for piece in box["pieces"]:
        piece["full"] = box["contents"][piece["name"]] = 1_000_000
with open("boxes.json", "w") as file:
    json.dump({"tolerance": 1, "boxes": boxes, "finds": finds, "finds_ever": 200}, file)
with open("beads.csv", "w") as file:
    file.write("piece,grams,full,minimum\nbead,0.9,1000000,2\n")

run("add", "Beads", "beads.csv", "--grams", "1000000")
run("weigh", "Beads", "100000.9")
run("weigh", "Beads", "100000.9")
run("found", "beads", "450000", "--pieces", "500000")
tonight = run("tonight", "--top", "1000")
assert "Beads is 899999.1 g light" in tonight, tonight
hints = tonight.split("Beads is ")[1].splitlines()
assert hints[0].endswith("It may be unplayable."), hints[0]
assert hints[1] == (
    "    - 500000 × bead dropped on the floor (find 201, beads), and 499999 × bead missing"
), hints[1]

# Half of the games are counted down to one of every piece, on a night when the rest gain 4.5 g.
for number, box in enumerate(boxes.values()):
    grams[box["name"]] += -50 if number % 2 else 4.5
    weighing = {"night": "2026-12-31", "table": number // 2 % 30, "grams": grams[box["name"]]}
    box["history"].append({"weighed": weighing})
    if number % 2:
        box["contents"] = counts = {piece["name"]: 1 for piece in box["pieces"]}
        box["expected"] = weighing["grams"]
        count = {"counts": counts, "expected": box["expected"], "is_fresh_weight": True}
        box["history"].append({"counted": {"night": "2026-12-31", **count}})
boxes["game 999"]["pieces"][0]["grams"] = 0.001
with open("boxes.json", "w") as file:
    json.dump({"tolerance": 1, "boxes": boxes, "finds": [], "finds_ever": 200}, file)

tips = run("tonight").split("Off the shelf until restocked:\n")[1].split("  game 999: ")[1]
beside = [number for number in range(250, 1000, 2) if number // 2 % 30 in (18, 19, 20)]
line = tips.splitlines()[1]
assert line.startswith("    - for its piece 0, try "), line
named = line.split(" try ")[1].split(", ")
steady = [entry for entry in named if entry.split(" (")[0] not in drifting]
assert steady == [f"game {number} (4.5 g heavy)" for number in beside], line
