chalk
stand Kit B3
assign Kit soprano
program 1 6
rehearse 1
rehearse 1
rehearse 1
rehearse 6
rehearse 6
coach Kit
restore
chalk
singer Kit
status
