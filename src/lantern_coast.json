{
  "title": "Lantern Coast",
  "bonus_kinds": ["upbringing", "training", "tool", "weapon", "armor", "shield", "charm"],
  "ability_prices": [1, 1, 2, 3, 4],
  "skill_prices": [1, 1, 1, 2, 2],
  "levels": [
    {"grants": {"ability": 8, "skill": 6, "talent": 0, "coin": 30}, "max_rank": 3},
    {"grants": {"ability": 1, "skill": 2, "talent": 1, "coin": 15}, "max_rank": 3},
    {"grants": {"ability": 1, "skill": 2, "talent": 1, "coin": 20}, "max_rank": 3},
    {"grants": {"ability": 2, "skill": 2, "talent": 1, "coin": 25}, "max_rank": 4},
    {"grants": {"ability": 1, "skill": 2, "talent": 1, "coin": 30}, "max_rank": 4},
    {"grants": {"ability": 2, "skill": 3, "talent": 2, "coin": 35}, "max_rank": 4},
    {"grants": {"ability": 2, "skill": 3, "talent": 1, "coin": 40}, "max_rank": 5},
    {"grants": {"ability": 2, "skill": 3, "talent": 2, "coin": 50}, "max_rank": 5}
  ],
  "abilities": [
    {"name": "Might", "about": "Hauling, hitting and holding on."},
    {"name": "Grace", "about": "Sure feet on wet rock."},
    {"name": "Wits", "about": "Noticing, and knowing what it means."},
    {"name": "Heart", "about": "Keeping a light lit when the fog speaks."}
  ],
  "derived": [
    {"name": "Health", "about": "The harm that you can take.",
     "base": 6,
     "per_level": 2,
     "adds": ["Might", "Heart"]},
    {"name": "Guard", "about": "What a foe must roll to hit you.", "base": 10, "adds": ["Grace"]},
    {"name": "Strike", "about": "Added to a blow at arm's length.", "adds": ["Might"]},
    {"name": "Aim", "about": "Added to a shot or a throw.", "adds": ["Grace"]},
    {"name": "Nerve", "about": "Added to a roll against dread.", "per_level": 1, "adds": ["Heart"]}
  ],
  "skills": [
    {"name": "Climbing", "about": "Cliffs, masts and lighthouse walls.", "adds": ["Might"]},
    {"name": "Sailing", "about": "Any boat, in any weather.", "adds": ["Grace"]},
    {"name": "Sneaking", "about": "Getting past the harbor watch.", "adds": ["Grace"]},
    {"name": "Tide Lore", "about": "What the sea will do, and what it hides.", "adds": ["Wits"]},
    {"name": "Mending", "about": "Nets, locks and broken legs.",
     "adds": ["Wits"],
     "needs": [{"score": ["Wits", 1]}]},
    {"name": "Parley", "about": "Bargaining with the living and the drowned.", "adds": ["Heart"]},
    {"name": "Lampcraft", "about": "The small magic of wick and lens.",
     "adds": ["Heart"],
     "needs": [{"score": ["Heart", 2]}]}
  ],
  "backgrounds": [
    {"name": "Wrecker", "about": "You lived on what the rocks provided.",
     "bonuses": [{"to": "Might", "kind": "upbringing", "amount": 1},
                 {"to": "Climbing", "kind": "training", "amount": 1}]},
    {"name": "Smuggler", "about": "You know every cove without a name.",
     "bonuses": [{"to": "Grace", "kind": "upbringing", "amount": 1},
                 {"to": "Sneaking", "kind": "training", "amount": 1}]},
    {"name": "Chart Clerk", "about": "You copied maps, and saw the coast move.",
     "bonuses": [{"to": "Wits", "kind": "upbringing", "amount": 1}],
     "grants": {"skill": 2}},
    {"name": "Lamp Ward", "about": "The keepers raised you, 200 steps up.",
     "bonuses": [{"to": "Heart", "kind": "upbringing", "amount": 1},
                 {"to": "Lampcraft", "kind": "training", "amount": 1}]},
    {"name": "Harbor Heir", "about": "Your family owns the quay, or once did.",
     "bonuses": [{"to": "Parley", "kind": "training", "amount": 2}],
     "grants": {"coin": 20}},
    {"name": "Foundling", "about": "The tide left you, and may want you back.",
     "bonuses": [{"to": "Nerve", "kind": "charm", "amount": 1},
                 {"to": "Tide Lore", "kind": "training", "amount": 1}],
     "grants": {"ability": 1}}
  ],
  "talents": [
    {"name": "Sea Legs", "about": "A pitching deck feels like home.", "price": 1,
     "bonuses": [{"to": "Sailing", "kind": "training", "amount": 2}]},
    {"name": "Weathered", "about": "You've been colder than this.", "price": 1,
     "bonuses": [{"to": "Health", "kind": "training", "amount": 3}]},
    {"name": "Brawler", "about": "You learned in dockside taverns.", "price": 1,
     "needs": [{"score": ["Might", 2]}],
     "bonuses": [{"to": "Strike", "kind": "training", "amount": 1}]},
    {"name": "Armor Drill", "about": "You can swim in it. Briefly.", "price": 1,
     "needs": [{"score": ["Might", 2]}],
     "bonuses": [{"to": "Guard", "kind": "training", "amount": 1}]},
    {"name": "Gull's Eye", "about": "You see the sail before the lookout.", "price": 1,
     "needs": [{"score": ["Grace", 2]}],
     "bonuses": [{"to": "Aim", "kind": "training", "amount": 2}]},
    {"name": "Fog Step", "about": "You arrive when the mist does.", "price": 1,
     "needs": [{"score": ["Sneaking", 5]}],
     "bonuses": [{"to": "Sneaking", "kind": "training", "amount": 2},
                 {"to": "Guard", "kind": "training", "amount": 1}]},
    {"name": "Old Almanac", "about": "You've read it so often that it's yours.", "price": 1,
     "needs": [{"score": ["Wits", 3]}],
     "bonuses": [{"to": "Tide Lore", "kind": "training", "amount": 2},
                 {"to": "Mending", "kind": "training", "amount": 2}]},
    {"name": "Salvage Rights", "about": "A paper says that it's all legal.", "price": 1,
     "needs": [{"score": ["Parley", 3]}],
     "grants": {"coin": 25}},
    {"name": "Kindler", "about": "A wick lights when you ask it to.", "price": 1,
     "needs": [{"score": ["Lampcraft", 4]}],
     "bonuses": [{"to": "Lampcraft", "kind": "training", "amount": 2},
                 {"to": "Nerve", "kind": "training", "amount": 1}]},
    {"name": "Breaker", "about": "You hit like the seventh wave.", "price": 1,
     "needs": [{"level": 4}, {"has": "Brawler"}, {"score": ["Might", 4]}],
     "bonuses": [{"to": "Strike", "kind": "training", "amount": 3}]},
    {"name": "Eel's Turn", "about": "Nothing gets a grip on you.", "price": 1,
     "needs": [{"level": 4}, {"has": "Fog Step"}, {"score": ["Grace", 4]}],
     "bonuses": [{"to": "Guard", "kind": "training", "amount": 3}]},
    {"name": "Storm Pilot", "about": "You've been through the Teeth at night.", "price": 2,
     "needs": [{"level": 5}, {"has": "Sea Legs"}, {"score": ["Tide Lore", 6]}],
     "bonuses": [{"to": "Sailing", "kind": "training", "amount": 4},
                 {"to": "Nerve", "kind": "training", "amount": 2}]},
    {"name": "Living Beacon", "about": "Ships steer by you.", "price": 2,
     "needs": [{"level": 6}, {"has": "Kindler"}, {"score": ["Heart", 5]}],
     "bonuses": [{"to": "Nerve", "kind": "training", "amount": 4},
                 {"to": "Guard", "kind": "charm", "amount": 2}]}
  ],
  "gear": [
    {"name": "Gutting Knife", "about": "It has had other uses.", "price": 3,
     "bonuses": [{"to": "Strike", "kind": "weapon", "amount": 1}]},
    {"name": "Boat Hook", "about": "Six feet of ash, and a bad end.", "price": 10,
     "needs": [{"score": ["Might", 2]}],
     "bonuses": [{"to": "Strike", "kind": "weapon", "amount": 2},
                 {"to": "Climbing", "kind": "tool", "amount": 1}]},
    {"name": "Sling", "about": "The beach is full of shot.", "price": 3,
     "bonuses": [{"to": "Aim", "kind": "weapon", "amount": 1}]},
    {"name": "Harpoon", "about": "It comes back, if you hold the line.", "price": 18,
     "needs": [{"score": ["Grace", 2]}, {"score": ["Might", 1]}],
     "bonuses": [{"to": "Aim", "kind": "weapon", "amount": 3}]},
    {"name": "Oilskin Coat", "about": "It turns rain, and the odd blade.", "price": 6,
     "bonuses": [{"to": "Guard", "kind": "armor", "amount": 1}]},
    {"name": "Sharkskin Jack", "about": "Rough side out.", "price": 16,
     "needs": [{"score": ["Might", 1]}],
     "bonuses": [{"to": "Guard", "kind": "armor", "amount": 2}]},
    {"name": "Crabshell Plate", "about": "From a crab the size of a cart.", "price": 45,
     "needs": [{"has": "Armor Drill"}, {"score": ["Might", 3]}],
     "bonuses": [{"to": "Guard", "kind": "armor", "amount": 4}]},
    {"name": "Hatch Cover", "about": "The ship had no more use for it.", "price": 8,
     "needs": [{"score": ["Might", 2]}],
     "bonuses": [{"to": "Guard", "kind": "shield", "amount": 1}]},
    {"name": "Rope and Grapnel", "about": "Fifty feet, tarred.", "price": 6,
     "bonuses": [{"to": "Climbing", "kind": "tool", "amount": 2}]},
    {"name": "Felt Boots", "about": "Silent, until they're wet.", "price": 7,
     "bonuses": [{"to": "Sneaking", "kind": "tool", "amount": 1}]},
    {"name": "Surgeon's Roll", "about": "The needles do for sails too.", "price": 9,
     "needs": [{"has": "Mending"}],
     "bonuses": [{"to": "Mending", "kind": "tool", "amount": 2}]},
    {"name": "Brass Sextant", "about": "It points to one star too many.", "price": 20,
     "needs": [{"score": ["Wits", 2]}],
     "bonuses": [{"to": "Sailing", "kind": "tool", "amount": 1},
                 {"to": "Tide Lore", "kind": "tool", "amount": 2}]},
    {"name": "Storm Lantern", "about": "No wind has put it out.", "price": 12,
     "needs": [{"has": "Lampcraft"}],
     "bonuses": [{"to": "Lampcraft", "kind": "tool", "amount": 2},
                 {"to": "Nerve", "kind": "charm", "amount": 1}]},
    {"name": "Hagstone", "about": "Look through the hole, if you dare.", "price": 14,
     "bonuses": [{"to": "Nerve", "kind": "charm", "amount": 2},
                 {"to": "Guard", "kind": "charm", "amount": 1}]},
    {"name": "Whalebone Belt", "about": "You feel the whale's patience.", "price": 40,
     "needs": [{"level": 3}],
     "bonuses": [{"to": "Might", "kind": "charm", "amount": 1}]},
    {"name": "Drowned Pearl", "about": "It's warm, and it hums.", "price": 40,
     "needs": [{"level": 3}, {"score": ["Nerve", 6]}],
     "bonuses": [{"to": "Heart", "kind": "charm", "amount": 1}]}
  ]
}
