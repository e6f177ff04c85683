program 1 2
concert
enter
program 2 3
concert
program 1 4
concert
withdraw
enter
status
