rehearse 9
rehearse 9
rehearse 9
rehearse 6
rehearse 6
preview 9
preview 1 9 6
