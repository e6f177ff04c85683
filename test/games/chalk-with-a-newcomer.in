chalk
stand Juno C7
program 1 2
concert
program 1 2
concert
program 1 2
concert
rows
restore
