chalk
stand Kit B3
chalk
swap Kit Juno
swap Juno Ivo
RESTORE
stand Kit C7
restore
restore
