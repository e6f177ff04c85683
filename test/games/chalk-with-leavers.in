chalk
swap Juno Esme
program 1 2
concert
program 2 3
concert
program 3 4
concert
rows
restore
