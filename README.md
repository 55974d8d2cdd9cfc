# Staggered Sowing for Seed

Chooses sowing dates that keep related plants from flowering together, while their seed still ripens
before the autumn frost. examples/garden.json shows what a gardener supplies.
