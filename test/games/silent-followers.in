stand Zeb Otto Nadia C5
assign Zeb bass
program 7 1
rehearse 7 bass
rehearse 7 bass
singer Zeb
singer Nadia
song 7
concert
