program 5 9
concert
program 5 9
concert
singer Milo
program 5 9
concert
