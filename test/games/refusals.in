dance
song
song 0
song 10
preview
concert
program 1
program 1 2 3 4
program 1 2 1
assign alto
assign Luca kazoo
stand Luca Seth C7
stand Luca D1
swap Luca
rehearse 1 kazoo
quit now
status
