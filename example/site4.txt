# Site 4, AF demagnetization
specimen SV04a
step NRM: 351.2 54.1 2.31e-3
step 20 mT: 349.8 55.0 1.62e-3
step 40 mT: 350.4 54.6 8.90e-4
step 60 mT: 352.0 53.9 3.15e-4
line ChRM: mask 0000000000000000000000000000000f
plane circle: mask 0000000000000000000000000000000d

specimen SV04b
step NRM: 12.7 48.3 1.94e-3
step 20 mT: 8.1 50.2 1.20e-3
step 40 mT: 6.9 51.0 6.44e-4
line ChRM: mask 00000000000000000000000000000005
