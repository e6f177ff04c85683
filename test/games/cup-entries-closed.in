program 1 2
concert
program 2 3
concert
enter
program 9 1
concert
cup
