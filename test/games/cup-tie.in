enter
rehearse 9
rehearse 9
rehearse 9
program 1 2
concert
program 2 3
concert
rehearse 9
rehearse 7
program 7 9
concert
cup
