rehearse 1 bass
rehearse 1 bass
rehearse 1 bass
rehearse 1 bass
assign Ivo Hugo bass in 1
rehearse 1 tenor
rehearse 1
rehearse 1 bass
coach Hugo
coach Kit
rehearse 2
singer Hugo
roster
