# Dice faces for glass tables
A command that designs dot patterns for dice, so that a glass table can tell the die, face and
orientation from underneath, even with crumbs in the way.
