# Hero builder
A full-screen character sheet wizard for *Lantern Coast*, an invented role-playing game.
