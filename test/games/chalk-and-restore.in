restore
chalk Kit
chalk
stand Kit B3
swap Ines Wilf
stand Seth Rory Hugo A2
restore 1
restore
status
