enter
rehearse 9
rehearse 9
rehearse 9
program 1 2
concert
rehearse 9
program 2 3
concert
rehearse 9
rehearse 1
program 1 9
concert
cup
