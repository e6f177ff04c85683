enter
rehearse 9
rehearse 9
rehearse 9
program 1 2
concert
rehearse 9
program 2 3
concert
rehearse 9
rehearse 1
program 1 9
concert
program 4 8
rehearse 4
rehearse 8
rehearse 4
rehearse 8
rehearse 4
rehearse 8
concert
program 5 1
rehearse 5
rehearse 1
rehearse 5
rehearse 1
rehearse 5
rehearse 1
concert
program 6 2
rehearse 6
rehearse 2
rehearse 6
rehearse 2
rehearse 6
rehearse 2
concert
program 7 3
rehearse 7
rehearse 3
rehearse 7
rehearse 3
rehearse 7
rehearse 3
concert
program 8 4
rehearse 8
rehearse 4
rehearse 8
rehearse 4
rehearse 8
rehearse 4
concert
program 1 5
rehearse 1
rehearse 5
rehearse 1
rehearse 5
rehearse 1
rehearse 5
concert
program 2 6
rehearse 2
rehearse 6
rehearse 2
rehearse 6
rehearse 2
rehearse 6
concert
program 3 7
rehearse 3
rehearse 7
rehearse 3
rehearse 7
rehearse 3
rehearse 7
concert
program 4 8
rehearse 4
rehearse 8
rehearse 4
rehearse 8
rehearse 4
rehearse 8
concert
program 5 1
rehearse 5
rehearse 1
rehearse 5
rehearse 1
rehearse 5
rehearse 1
concert
program 6 2
rehearse 6
rehearse 2
rehearse 6
rehearse 2
rehearse 6
rehearse 2
concert
program 7 3
rehearse 7
rehearse 3
rehearse 7
rehearse 3
rehearse 7
rehearse 3
concert
program 8 4
rehearse 8
rehearse 4
rehearse 8
rehearse 4
rehearse 8
rehearse 4
concert
program 1 5
rehearse 1
rehearse 5
rehearse 1
rehearse 5
rehearse 1
rehearse 5
concert
program 2 6
rehearse 2
rehearse 6
rehearse 2
rehearse 6
rehearse 2
rehearse 6
concert
program 3 7
rehearse 3
rehearse 7
rehearse 3
rehearse 7
rehearse 3
rehearse 7
concert
program 4 8
rehearse 4
rehearse 8
rehearse 4
rehearse 8
rehearse 4
rehearse 8
concert
program 5 1
rehearse 5
rehearse 1
rehearse 5
rehearse 1
rehearse 5
rehearse 1
concert
program 6 2
rehearse 6
rehearse 2
rehearse 6
rehearse 2
rehearse 6
rehearse 2
concert
program 7 3
rehearse 7
rehearse 3
rehearse 7
rehearse 3
rehearse 7
rehearse 3
concert
program 8 4
rehearse 8
rehearse 4
rehearse 8
rehearse 4
rehearse 8
rehearse 4
concert
program 1 5
rehearse 1
rehearse 5
rehearse 1
rehearse 5
rehearse 1
rehearse 5
concert
program 2 6
rehearse 2
rehearse 6
rehearse 2
rehearse 6
rehearse 2
rehearse 6
concert
program 3 7
rehearse 3
rehearse 7
rehearse 3
rehearse 7
rehearse 3
rehearse 7
concert
program 4 8
rehearse 4
rehearse 8
rehearse 4
rehearse 8
rehearse 4
rehearse 8
concert
program 5 1
rehearse 5
rehearse 1
rehearse 5
rehearse 1
rehearse 5
rehearse 1
concert
program 6 2
rehearse 6
rehearse 2
rehearse 6
rehearse 2
rehearse 6
rehearse 2
concert
status
