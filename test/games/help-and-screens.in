help
history
roster
songs
song 9
singer Omar
