#!/usr/bin/env python3
# Prints the sheet of a level-100 hero with 1,000 picks, from a rulebook of 2,000 items.
import json, os, subprocess

gear = [{"name": f"Item {n}", "about": "A thing.", "price": 1,
         "needs": [{"score": ["Guard", n]}],
         "bonuses": [{"to": "Guard", "kind": "armor", "amount": n + 1}]} for n in range(2000)]
book = {"title": "Big", "bonus_kinds": ["armor"], "ability_prices": [], "skill_prices": [],
        "levels": [{"grants": {"coin": 10}, "max_rank": 1}] * 100,
        "abilities": [], "derived": [{"name": "Guard", "about": "A number."}], "skills": [],
        "backgrounds": [], "talents": [], "gear": gear}
levels = [[f"Item {level * 10 + n}" for n in range(10)] for level in range(100)]


def sheet(**rest):
    with open("rules.json", "w") as file:
        json.dump(book, file)
    with open("hero.json", "w") as file:
        json.dump({"rulebook": "Big", "levels": levels, **rest}, file)
    command = [os.environ["PROGRAM"], "hero.json", "--rules", "rules.json", "--print"]
    return subprocess.run(command, check=True, capture_output=True, text=True, timeout=50).stdout


text = sheet()
assert "NOT READY" not in text
assert "Guard 1000 Item 999 1000 (armor)" in " ".join(text.split())

# Each level sells all but the best of the last level's items, and has 200 entries.
sales = [{"level": level + 2, "item": name} for level in range(99) for name in levels[level][:9]]
entries = [{"level": 1 + n % 100, "coins": 1_000_000, "note": "Ship"} for n in range(10_000)]
text = sheet(sales=sales, treasure=entries, expenses=entries)
assert "NOT READY" not in text and text.count("Sale of") == 891 and text.count("Ship") == 20_000
assert "Coins 10000001000 0 10000001000" in " ".join(text.split())

# Each item needs the one before it, so without the first, all the others are marked.
del levels[0][0]
assert sheet().count("\n  ! Level") == 999
