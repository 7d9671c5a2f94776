time,foot,strength
1772474400.000,R,530
1772474400.310,L,170
