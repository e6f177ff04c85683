program 1 6 9
rehearse 6
concert
program 10 2
concert
history
songs
, QUIT ,
program 1 2
concert
