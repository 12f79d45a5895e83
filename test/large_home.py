#!/usr/bin/env python3
"""Runs the built program on a very large home, and checks its kitchen counts against a plain model."""
import csv
import functools
import os
import random
import re
import subprocess

DAYS = "Monday Tuesday Wednesday Thursday Friday Saturday Sunday".split()
MEALS = ["breakfast", "lunch", "supper"]
TEXTURES = ["soft", "minced", "pureed"]
rng = random.Random(1)

# Each sauce is made of earlier foods, so sauces nest deeply. A few foods are unknown.
plain = [f"food {n:04}" for n in range(300)]
parts = {}
for n in range(1200):
    pool = plain + list(parts) + ["blank", "unlisted"] * 3
    parts[f"sauce {n:04}"] = rng.sample(pool, 2)
foods = plain + list(parts)
dishes = {f"dish {n:04}": rng.sample(foods, rng.randrange(6)) for n in range(1000)}
# Some dishes are also ingredients of other dishes, and their two rows disagree.
for n in range(0, 30, 5):
    parts[f"dish {n:04}"] = rng.sample(plain, 2)
    dishes[f"dish {n + 1:04}"].append(f"dish {n:04}")
# And some have no row as an ingredient, so what's made with them is unknown.
for n in range(2, 30, 10):
    dishes[f"dish {n + 1:04}"].append(f"dish {n:04}")
only_dishes = {f"dish {n:04}" for n in range(2, 30, 10)}
# Groups nest. Dishes and sauces name some, and one of them has an unknown member.
groups = plain[:40]
kind_of = {food: rng.sample(groups, rng.randrange(2)) for food in plain[40:] + list(parts)[:40]}
kind_of |= {group: rng.sample(groups[:10], 1) for group in groups[10:]}
kind_of["blank"] = [groups[-1]]
for n in range(0, 30, 3):
    dishes[f"dish {n:04}"].append(rng.choice(groups))
# Some names sound like a food that they aren't said to contain.
sounds_like = {f"{food} oil": food for food in plain[40:100]}
for oil in sounds_like:
    rng.choice([dishes[f"dish {rng.randrange(30):04}"], rng.choice(list(parts.values()))]).append(oil)
# A few of those are groups, with one member that does contain the food and one that doesn't.
for n, (oil, food) in enumerate(list(sounds_like.items())[:10]):
    parts[f"blend {n}"] = [food]
    kind_of |= {f"blend {n}": [oil], plain[200 + n]: [oil]}
    dishes[f"dish {3 * n + 1:04}"].append(plain[200 + n])
residents = {
    f"R{n}": {
        "likes": rng.sample(foods, 5) + rng.sample(list(dishes), 50),
        "dislikes": rng.sample(plain, 5) + rng.sample(list(dishes), 50),
        "avoids": rng.sample(foods, rng.randrange(40)),
    }
    for n in range(500)
}
sittings = [(week, day, meal) for week in range(1, 5) for day in DAYS for meal in MEALS]
menu = {sitting: rng.sample(list(dishes)[:30], rng.randrange(6)) for sitting in sittings}
# Half of the residents need a texture. What's added may be a sauce, a group, a dish or unknown.
texture_of = {who: rng.choice(TEXTURES + ["regular"] * 3) for who in residents}
addable = foods + groups * 5 + list(sounds_like) * 5 + list(dishes)[:30] * 3
additions = {
    (dish, texture): list(dict.fromkeys(rng.sample(addable, rng.randrange(4))))
    for dish in dishes
    for texture in TEXTURES
    if rng.randrange(5)
}
# Most dishes have sides, though never all of their ingredients.
sides = {dish: rng.sample(sorted(set(listed)), rng.randrange(len(set(listed)) or 1)) for dish, listed in dishes.items()}
# Some dishes are called by two foods and a comma. A cell that has such a name is read both ways.
for n in range(100, 300, 2):
    dishes[f"{plain[n]}, {plain[n + 1]}"] = [plain[n], plain[n + 1], plain[n - 50]]
    sides[f"{plain[n]}, {plain[n + 1]}"] = []
for dish, inner in [("dish 0007", "food 0100, food 0101"), ("dish 0019", "food 0102, food 0103")]:
    dishes[dish].append(inner)
    only_dishes.add(inner)
# Each resident also avoids two names with a comma, of which only the first piece is listed.
tinned = {who: rng.sample(plain + list(dishes)[:30], 2) for who in residents}


def write(name, header, rows):
    with open(f"home/{name}.csv", "w", newline="", encoding="utf-8-sig") as file:
        csv.writer(file).writerows([header.split(","), *rows])


def cell(names):
    return rng.choice([", ", ";"]).join(rng.choice([name, name.upper()]) for name in names)


def tastes_cells(who):
    likes, dislikes, avoids = map(cell, residents[who].values())
    return likes, dislikes, "; ".join([avoids, *(f"{food}, tinned" for food in tinned[who])])


def texture_cell(dish, texture):
    if (dish, texture) not in additions:
        return rng.choice(["", "no"])
    return cell(additions[dish, texture]) or "yes"


os.mkdir("home")
ingredients = {food: "nothing else" for food in plain + list(sounds_like)}
ingredients |= {sauce: cell(inner) for sauce, inner in parts.items()} | {"blank": ""}
ingredients |= {f"{food}, tinned": "nothing else" for pieces in tinned.values() for food in pieces}
write(
    "ingredients",
    "Ingredient,Contains,Kind of",
    [[food, contains, cell(kind_of.get(food, []))] for food, contains in ingredients.items()],
)
write(
    "dishes",
    "Dish,Meals,Ingredients,Soft,Minced,Pureed,On the side",
    [
        [dish, "", cell(dishes[dish]), *(texture_cell(dish, each) for each in TEXTURES), cell(sides[dish])]
        for dish in dishes
    ],
)
write(
    "residents",
    "Resident,Likes,Dislikes,Avoids,Texture",
    [[who, *tastes_cells(who), texture_of[who]] for who in residents],
)
write("menu", "Week,Day,Meal,Dish", [[*at, dish] for at, offer in menu.items() for dish in offer])


@functools.cache
def with_members(name):
    return {name}.union(*(with_members(food) for food in kind_of if name in kind_of[food]))


@functools.cache
def inside(name):
    found, fresh = set(), with_members(name)
    while fresh:
        found |= fresh
        listed = [part for food in fresh for part in dishes.get(food, []) + parts.get(food, [])]
        above = {group for food in fresh for group in kind_of.get(food, [])}
        fresh = above.union(*map(with_members, listed)) - found
    return found


@functools.cache
def shunned(resident):
    return set().union(*map(with_members, residents[resident]["avoids"]))


@functools.cache
def added(dish, texture):
    return set().union(*map(inside, additions.get((dish, texture), [])))


@functools.cache
def can_be_made(dish, texture):
    is_known = all(ingredients.get(food) for food in added(dish, texture))
    return texture == "regular" or ((dish, texture) in additions and is_known)


@functools.cache
def plate(resident, dish):
    return inside(dish) | added(dish, texture_of[resident])


@functools.cache
def is_barred(resident, dish):
    is_avoided = bool(plate(resident, dish) & set(residents[resident]["avoids"]))
    return is_avoided or not can_be_made(dish, texture_of[resident])


@functools.cache
def left_off(resident, dish):
    optional = [side for side in sides[dish] if side not in additions.get((dish, texture_of[resident]), [])]
    return [side for side in optional if inside(side) & set(residents[resident]["dislikes"])]


def remains(resident, dish):
    kept = [food for food in dishes[dish] + parts.get(dish, []) if food not in left_off(resident, dish)]
    return added(dish, texture_of[resident]).union(*map(inside, kept))


@functools.cache
def can_have(resident, dish):
    tastes = residents[resident]
    if not dishes[dish] or inside(dish) & {"blank", "unlisted"} or is_barred(resident, dish):
        return False
    if (inside(dish) - {dish}) & only_dishes:
        return False
    if dish in tastes["dislikes"]:
        return False
    return dish in tastes["likes"] or not remains(resident, dish) & set(tastes["dislikes"])


def expected_checks(dish):
    served = [who for who in residents if not is_barred(who, dish)]
    for oil, food in sounds_like.items():
        at_risk = [who for who in served if oil in plate(who, dish) and food in shunned(who)]
        if at_risk:
            yield ", ".join(at_risk), oil, food


def expected_pieces(dish):
    unsure = {}
    for who in residents:
        for food in tinned[who]:
            if food in plate(who, dish) and not is_barred(who, dish):
                unsure.setdefault(food, []).append(who)
    return [(", ".join(names), food) for food, names in unsure.items()]


def expected_textures(dish):
    for texture in TEXTURES:
        served = [who for who in residents if texture_of[who] == texture and not is_barred(who, dish)]
        if served:
            yield texture, ", ".join(served), ", ".join(additions[dish, texture])


def expected_sides(dish):
    for side in sides[dish]:
        served = [who for who in residents if can_have(who, dish) and side in left_off(who, dish)]
        if served:
            yield side, ", ".join(served)


def named(heading, text):
    found = re.search(heading + r": ((?:R\d+,?\s*)+)", text)
    return re.findall(r"R\d+", found[1]) if found else []


command = [os.environ["PROGRAM"], "home", "--print", "kitchen"]
printed = subprocess.run(command, check=True, capture_output=True, text=True).stdout
sections = re.split(r"\n(?:BREAKFAST|LUNCH|SUPPER)\n", printed)[1:]
for offer, section in zip(menu.values(), sections, strict=True):
    options = {who: [dish for dish in offer if can_have(who, dish)] for who in residents}
    unserved = [who for who in residents if not options[who]]
    assert named(r"NO OPTION for \d+", section) == unserved, section

    total = 0
    portions = dict.fromkeys(TEXTURES, 0)
    for dish, block in zip(offer, re.split(r"\n(?= +\d+ +\d+ +\d+  dish)", section)[1:], strict=True):
        make, least, most = map(int, block.split()[:3])
        stuck = [who for who in residents if options[who] == [dish]]
        assert dish in block and least == len(stuck) and named("Keep for", block) == stuck, block
        assert least <= make <= most == sum(dish in options[who] for who in residents), block
        assert named("Never for", block) == [who for who in residents if is_barred(who, dish)], block
        text = " ".join(block.split())
        pieces = re.findall(r'CHECK for ([^:]*): is "(.*?)" avoided too\?', text)
        assert sorted(pieces) == sorted(expected_pieces(dish)), block
        checks = re.findall(r'CHECK for (.*?): does "(.*?)" contain "(.*?)"\?', text)
        assert sorted(checks) == sorted(expected_checks(dish)), block
        assert re.findall(r"WITHOUT (.*?) for (R\d+(?:, R\d+)*)", text) == list(expected_sides(dish)), block
        lines = re.findall(r"(SOFT|MINCED|PUREED) for (.*?): make (\d+)(?:, adding ([^A-Z]*[^A-Z ]))?", text)
        assert [(line[0].lower(), line[1], line[3]) for line in lines] == list(expected_textures(dish)), block
        for texture, served, count, _ in lines:
            served = served.split(", ")
            assert sum(who in stuck for who in served) <= int(count), block
            assert int(count) <= sum(dish in options[who] for who in served), block
            portions[texture.lower()] += int(count)
        assert sum(int(line[2]) for line in lines) <= make, block
        total += make
    for texture, count in portions.items():
        assert count == sum(texture_of[who] == texture for who in residents if options[who]), section
    assert total + len(unserved) == len(residents), section
