assign luca luca alto
assign Kit Luca Kit, Seth Luca tenor in 2
assign Ines Ines* alto
singer Luca
stand Luca Luca A1
