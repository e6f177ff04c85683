singer Ines*
coach INES*
assign Ines*, Juno* alto in 2
stand Ines* Kit B2
swap Wilf Ines*
singer Ines**
singer Zed*
singer *
stand Ines Ines* C1
