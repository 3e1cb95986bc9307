# The current law that the program is timed on.
bracket b1 10% above 0
bracket b2 12% above 11600
bracket b3 22% above 47150
bracket b4 24% above 100525
bracket b5 32% above 191950
bracket b6 35% above 243725
bracket b7 37% above 609350
allowance standard 8000 per household
allowance personal 4300 per adult less 2% above 250000
allowance dependent 2500 per child less 2% above 200000
credit child 2000 per child less 5% above 200000
credit work 1200 per adult less 7.65% above 18000 refundable
credit family 900 per child less 15.98% above 28000 refundable
credit energy 150 per household
