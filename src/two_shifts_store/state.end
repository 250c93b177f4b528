
1057466752 11015 26 2 4853
