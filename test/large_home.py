#!/usr/bin/env python3
"""Runs the built program on a very large home, and checks its kitchen counts against a plain model."""
import csv
import functools
import os
import random
import re
import subprocess

DAYS = "Monday Tuesday Wednesday Thursday Friday Saturday Sunday".split()
MEALS = ["breakfast", "lunch", "supper"]
rng = random.Random(1)

# Each sauce is made of earlier foods, so sauces nest deeply. A few foods are unknown.
plain = [f"food {n:04}" for n in range(300)]
parts = {}
for n in range(1200):
    pool = plain + list(parts) + ["blank", "unlisted"] * 3
    parts[f"sauce {n:04}"] = rng.sample(pool, 2)
foods = plain + list(parts)
dishes = {f"dish {n:04}": rng.sample(foods, rng.randrange(6)) for n in range(1000)}
# Some dishes are also ingredients of other dishes, and their two rows disagree.
for n in range(0, 30, 5):
    parts[f"dish {n:04}"] = rng.sample(plain, 2)
    dishes[f"dish {n + 1:04}"].append(f"dish {n:04}")
# And some have no row as an ingredient, so what's made with them is unknown.
for n in range(2, 30, 10):
    dishes[f"dish {n + 1:04}"].append(f"dish {n:04}")
only_dishes = {f"dish {n:04}" for n in range(2, 30, 10)}
# Groups nest. Dishes and sauces name some, and one of them has an unknown member.
groups = plain[:40]
kind_of = {food: rng.sample(groups, rng.randrange(2)) for food in plain[40:] + list(parts)[:40]}
kind_of |= {group: rng.sample(groups[:10], 1) for group in groups[10:]}
kind_of["blank"] = [groups[-1]]
for n in range(0, 30, 3):
    dishes[f"dish {n:04}"].append(rng.choice(groups))
# Some names sound like a food that they aren't said to contain.
sounds_like = {f"{food} oil": food for food in plain[40:100]}
for oil in sounds_like:
    rng.choice([dishes[f"dish {rng.randrange(30):04}"], rng.choice(list(parts.values()))]).append(oil)
residents = {
    f"R{n}": {
        "likes": rng.sample(foods, 5) + rng.sample(list(dishes), 50),
        "dislikes": rng.sample(plain, 5) + rng.sample(list(dishes), 50),
        "avoids": rng.sample(foods, rng.randrange(40)),
    }
    for n in range(500)
}
sittings = [(week, day, meal) for week in range(1, 5) for day in DAYS for meal in MEALS]
menu = {sitting: rng.sample(list(dishes)[:30], rng.randrange(6)) for sitting in sittings}


def write(name, header, rows):
    with open(f"home/{name}.csv", "w", newline="", encoding="utf-8-sig") as file:
        csv.writer(file).writerows([header.split(","), *rows])


def cell(names):
    return rng.choice([", ", ";"]).join(rng.choice([name, name.upper()]) for name in names)


os.mkdir("home")
ingredients = {food: "nothing else" for food in plain + list(sounds_like)}
ingredients |= {sauce: cell(inner) for sauce, inner in parts.items()} | {"blank": ""}
write(
    "ingredients",
    "Ingredient,Contains,Kind of",
    [[food, contains, cell(kind_of.get(food, []))] for food, contains in ingredients.items()],
)
write("dishes", "Dish,Meals,Ingredients", [[dish, "", cell(inner)] for dish, inner in dishes.items()])
write(
    "residents",
    "Resident,Likes,Dislikes,Avoids",
    [[name, *map(cell, tastes.values())] for name, tastes in residents.items()],
)
write("menu", "Week,Day,Meal,Dish", [[*at, dish] for at, offer in menu.items() for dish in offer])


@functools.cache
def with_members(name):
    return {name}.union(*(with_members(food) for food in kind_of if name in kind_of[food]))


@functools.cache
def inside(name):
    found, fresh = set(), with_members(name)
    while fresh:
        found |= fresh
        listed = [part for food in fresh for part in dishes.get(food, []) + parts.get(food, [])]
        above = {group for food in fresh for group in kind_of.get(food, [])}
        fresh = above.union(*map(with_members, listed)) - found
    return found


@functools.cache
def shunned(resident):
    return set().union(*map(with_members, residents[resident]["avoids"]))


def avoids(resident, dish):
    return bool(inside(dish) & set(residents[resident]["avoids"]))


def can_have(resident, dish):
    tastes = residents[resident]
    if not dishes[dish] or inside(dish) & {"blank", "unlisted"} or avoids(resident, dish):
        return False
    if (inside(dish) - {dish}) & only_dishes:
        return False
    if dish in tastes["dislikes"]:
        return False
    return dish in tastes["likes"] or not inside(dish) & set(tastes["dislikes"])


def expected_checks(dish):
    for oil in inside(dish) & set(sounds_like):
        food = sounds_like[oil]
        at_risk = [who for who in residents if food in shunned(who) and not avoids(who, dish)]
        if at_risk:
            yield ", ".join(at_risk), oil, food


def named(heading, text):
    found = re.search(heading + r": ((?:R\d+,?\s*)+)", text)
    return re.findall(r"R\d+", found[1]) if found else []


command = [os.environ["PROGRAM"], "home", "--print", "kitchen"]
printed = subprocess.run(command, check=True, capture_output=True, text=True).stdout
sections = re.split(r"\n(?:BREAKFAST|LUNCH|SUPPER)\n", printed)[1:]
for offer, section in zip(menu.values(), sections, strict=True):
    options = {who: [dish for dish in offer if can_have(who, dish)] for who in residents}
    unserved = [who for who in residents if not options[who]]
    assert named(r"NO OPTION for \d+", section) == unserved, section

    total = 0
    for dish, block in zip(offer, re.split(r"\n(?= +\d+ +\d+ +\d+  dish)", section)[1:], strict=True):
        make, least, most = map(int, block.split()[:3])
        stuck = [who for who in residents if options[who] == [dish]]
        assert dish in block and least == len(stuck) and named("Keep for", block) == stuck, block
        assert least <= make <= most == sum(dish in options[who] for who in residents), block
        assert named("Never for", block) == [who for who in residents if avoids(who, dish)], block
        checks = re.findall(r'CHECK for (.*?): does "(.*?)" contain "(.*?)"\?', " ".join(block.split()))
        assert sorted(checks) == sorted(expected_checks(dish)), block
        total += make
    assert total + len(unserved) == len(residents), section
