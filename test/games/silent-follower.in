assign Theo bass
stand Theo A6
stand Uri A5
program 3 1
rehearse 3 bass
concert
