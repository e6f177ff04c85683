# The Changing Voices

A terminal game in which you direct a town's youth choir for ten years.
