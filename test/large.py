#!/usr/bin/env python3
"""Runs the built program on a large vocabulary, and checks its files by README.md's words alone."""
import csv
import filecmp
import math
import os
import random
import re
import statistics
import subprocess

LISTS, SIZE, RECORDED, UNRECORDED = 20, 50, 3000, 20000

random.seed(1)
kinds = {"C": [f"c{n}" for n in range(18)], "V": [f"v{n}" for n in range(17)]}
frequency = {sound: random.randint(1, 4) for sound in kinds["C"] + kinds["V"]}
words = []
for n in range(RECORDED + UNRECORDED):
    shape = random.choice(["CVC", "CVC", "CVCC", "CCVC"])
    words.append({
        "word": f"w{n - 1 if n % 50 == 1 else n}",  # Some spellings have two pronunciations.
        "sounds": " ".join(random.choice(kinds[kind]) for kind in shape),
        "familiarity": random.uniform(1, 7),
        "difficulty": random.gauss(-7, 2),
        "recording": f"{n}.wav" if n < RECORDED else "",
    })


def write_words():
    with open("words.csv", "w", newline="") as file:
        writer = csv.DictWriter(file, words[0].keys())
        writer.writeheader()
        writer.writerows(words)


with open("sounds.csv", "w", newline="") as file:
    csv.writer(file).writerows([("sound", "frequency"), *frequency.items()])
write_words()
os.mkdir("audio")
for word in words[:RECORDED]:
    open(f"audio/{word['recording']}", "w").close()

arguments = "--words words.csv --sounds sounds.csv --recordings audio --out study/lists"
run = subprocess.run(
    [os.environ["PROGRAM"], *arguments.split(), "--lists", str(LISTS), "--size", str(SIZE)],
    capture_output=True, text=True)
assert (run.returncode, run.stderr) == (0, ""), run.stderr


def read_table(name):
    with open(f"study/lists/{name}", encoding="utf-8-sig", newline="") as file:
        return list(csv.DictReader(file))


def one_apart(a, b):
    if len(a) == len(b):
        return sum(x != y for x, y in zip(a, b)) == 1
    short, long = sorted([a, b], key=len)
    return any(long[:at] + long[at + 1:] == short for at in range(len(long)))


# The playlists lead to real files, and repeat nothing.
by_file = {word["recording"]: word for word in words[:RECORDED]}
lists = []
for number in range(1, LISTS + 1):
    with open(f"study/lists/list-{number:02}.m3u8") as file:
        paths = [line.strip() for line in file if not line.startswith("#")]
    assert len(paths) == SIZE and all(os.path.isfile(f"study/lists/{path}") for path in paths)
    lists.append([by_file[os.path.basename(path)] for path in paths])
spoken = [word for played in lists for word in played]
assert len({word["word"] for word in spoken}) == LISTS * SIZE
assert len({word["sounds"] for word in spoken}) == LISTS * SIZE

# However a wrong choice is read, it's one sound from what was played.
readings = {}
for word in words:
    readings.setdefault(word["word"], []).append(word["sounds"].split())
items = read_table("items.csv")
assert [item["recording"] for item in items] == [word["recording"] for word in spoken]
for item, word in zip(items, spoken):
    assert item[item["answer"]] == word["word"]
    for letter in "ABCD".replace(item["answer"], ""):
        assert all(one_apart(word["sounds"].split(), other) for other in readings[item[letter]])


def read_page(name, item_pattern):
    """Returns the words that can be seen in the page's heading, and in each of its items."""
    with open(f"study/lists/{name}", encoding="utf-8") as file:
        parts = re.findall(f"<h1>.*?</h1>|{item_pattern}", file.read())
    return [" ".join(re.sub("<.*?>", " ", part).split()) for part in parts]


# The pages follow their playlist to its last item.
for number in range(1, LISTS + 1):
    sheet, cards = [f"List {number}: scoring sheet"], [f"List {number}: cards"]
    for at, word in enumerate(lists[number - 1]):
        item = items[(number - 1) * SIZE + at]
        assert (item["list"], item["item"]) == (str(number), str(at + 1))
        length = len(word["sounds"].split())
        sheet.append(f"{at + 1} {word['word']} {word['sounds']} {item['answer']} / {length} ☐")
        cards.append(f"{number}:{at + 1} " + " ".join(f"{key} {item[key]}" for key in "ABCD"))
    assert read_page(f"list-{number:02}-scoring.html", "<tr><td>.*?</tr>") == sheet
    assert read_page(f"list-{number:02}-cards.html", "<section.*?</section>") == cards
assert len(os.listdir("study/lists")) == 3 * LISTS + 3

# The table has the stated score of what's played.
with open("study/lists/summary.txt") as file:
    left_out = file.read().partition("Too few neighbors for a card: ")[2].strip().split(", ")


def neighbor_count(sounds):
    near = set()
    for at in range(len(sounds) + 1):
        near.add(sounds[:at] + sounds[at + 1:])
        for sound in frequency:
            near.add(sounds[:at] + (sound,) + sounds[at:])
            near.add(sounds[:at] + (sound,) + sounds[at + 1:])
    return len((near - {sounds}) & unambiguous)


unambiguous = {tuple(ways[0]) for ways in readings.values() if all(way == ways[0] for way in ways)}
has_card = [neighbor_count(tuple(word["sounds"].split())) >= 3 for word in words[:RECORDED]]
pool = [word for word, is_usable in zip(words, has_card) if is_usable]
unusable = [word["word"] for word, is_usable in zip(words, has_card) if not is_usable]
assert left_out == list(dict.fromkeys(unusable))


def is_mixed(item):
    sounds = item["sounds"].split()
    wrong = [readings[item[letter]][0] for letter in "ABCD".replace(item["answer"], "")]
    positions = {at for other in wrong for at, (x, y) in enumerate(zip(sounds, other)) if x != y}
    return len(positions) > 1 or any(len(other) != len(sounds) for other in wrong)


imbalance = read_table("imbalance.csv")
usual_length = statistics.fmean(len(word["sounds"].split()) for word in pool)
for number, played in enumerate(lists, 1):
    heard = [sound for word in played for sound in word["sounds"].split()]
    standings = {"number of sounds": (SIZE * usual_length, len(heard))}
    standings["mixed cards"] = (0, sum(map(is_mixed, items[(number - 1) * SIZE:number * SIZE])))
    for sound, wanted in frequency.items():
        share = wanted / sum(frequency.values())
        standings[f"sound {sound}"] = (len(heard) * share, heard.count(sound))
    gaps = {name: actual - target for name, (target, actual) in standings.items()}
    for column in ["difficulty", "familiarity"]:
        values = [word[column] for word in pool]
        target, actual = statistics.fmean(values), statistics.fmean(word[column] for word in played)
        standings[f"mean {column}"] = (target, actual)
        gaps[f"mean {column}"] = SIZE * (actual - target) / statistics.pstdev(values)
        assert abs(gaps[f"mean {column}"]) / SIZE < 0.05, "a list's mean is far from the target"

    rows = {row["measure"]: row for row in imbalance if row["list"] == str(number)}
    assert rows.keys() == gaps.keys()
    for name, (target, actual) in standings.items():
        assert math.isclose(float(rows[name]["score"]), gaps[name]**2, abs_tol=0.001)
        for column, value in ("target", target), ("actual", actual), ("difference", actual - target):
            assert math.isclose(float(rows[name][column]), value, abs_tol=0.0001)


def run_keeping(out, list_count, more="", earlier="lists"):
    options = f"--keep study/{earlier}/items.csv --seed 2 --lists {list_count} --size {SIZE} {more}"
    command = [os.environ["PROGRAM"], *f"{arguments.replace('study/lists', out)} {options}".split()]
    return subprocess.run(command, capture_output=True, text=True, check=True).stdout


# Keeping everything changes nothing but the summary.
assert "Items kept: 1000 of 1000.\nWeights" in run_keeping("study/same", LISTS)
names = set(os.listdir("study/lists")) - {"summary.txt"}
assert set(filecmp.cmpfiles("study/lists", "study/same", names, shallow=False)[0]) == names


def check_practice(out, count):
    """Returns the practice's words, which have to repeat nothing and leave the lists alone."""
    printed = run_keeping(f"study/{out}", LISTS, f"--practice {count}")
    same = filecmp.cmpfiles("study/lists", f"study/{out}", names, shallow=False)[0]
    assert set(same) == names - {"items.csv"}
    with open(f"study/{out}/practice.m3u8") as file:
        played = [by_file[os.path.basename(line.strip())] for line in file if line[0] != "#"]
    rows = read_table(f"../{out}/items.csv")
    assert rows[:len(items)] == items
    assert [(row["list"], row["item"], row["recording"]) for row in rows[len(items):]] == [
        ("P", str(number), word["recording"]) for number, word in enumerate(played, 1)]
    assert f"\nPractice: {', '.join(word['word'] for word in played)}.\nWeights" in printed
    for column in "word", "sounds":
        assert len({word[column] for word in spoken + played}) == LISTS * SIZE + count
    sheet = read_page(f"../{out}/practice-scoring.html", "<tr><td>.*?</tr>")[1:]
    cards = read_page(f"../{out}/practice-cards.html", "<section.*?</section>")[1:]
    assert len(played) == len(sheet) == len(cards) == count
    for word, row, card in zip(played, sheet, cards):
        choices = dict(zip(card.split()[1::2], card.split()[2::2]))
        assert row.split()[1] == choices.pop(row.split()[-4]) == word["word"] and len(choices) == 3
        for choice in choices.values():
            assert all(one_apart(word["sounds"].split(), other) for other in readings[choice])
    return played


# The practice has the most familiar spares that repeat nothing.
heard = list(spoken)
for word in sorted(pool, key=lambda word: -word["familiarity"]):
    if not any(word["word"] == other["word"] or word["sounds"] == other["sounds"] for other in heard):
        heard.append(word)
assert check_practice("practice", 500) == heard[LISTS * SIZE:][:500]

# Five more lists repeat none of those 500.
run_keeping("study/after", LISTS + 5, earlier="practice")
after = read_table("../after/items.csv")
assert after[:len(items)] == items
for column in "word", "sounds":
    assert len({row[column] for row in after + heard[LISTS * SIZE:][:500]}) == (LISTS + 5) * SIZE + 500

# A shortage names a number that can really be had.
try:
    run_keeping("study/short", LISTS, f"--practice {RECORDED}")
    raise AssertionError("there can't be that many spares")
except subprocess.CalledProcessError as refusal:
    most = int(re.search(r"too few practice words: .* but (\d+) of", refusal.stderr)[1])
assert most >= len(heard) - LISTS * SIZE and not os.path.exists("study/short")
check_practice("most", most)

# Each list loses its seventh recording, and there are two more lists.
for played in lists:
    played[6]["recording"] = ""
write_words()
news = [f"List {n}: new words at {'7' if n <= LISTS else '1-50'}." for n in range(1, LISTS + 3)]
printed = run_keeping("study/more", LISTS + 2).splitlines()
assert printed[2:25] == ["Items kept: 980 of 1100.", *news]
more = read_table("../more/items.csv")
assert all((before == after) == (before["item"] != "7") for before, after in zip(items, more))
assert len({item["word"] for item in more}) == len({item["sounds"] for item in more}) == 1100
