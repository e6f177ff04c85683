stand Kit B3
chalk
stand Kit A5
program 1 6
concert
restore
preview 1
