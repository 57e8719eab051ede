solve m45 1200 900 538,425 323,336 850,599 813,401 1020,77 628,585 916,392 346,291 230,720 911,512 1032,201 860,298 154,474 835,303
