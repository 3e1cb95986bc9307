# Changes, adds or repeals fifteen provisions of current.rules.
bracket b1 9% above 0
bracket b2 12% above 13000
bracket b3 21% above 50000
bracket b4 25% above 100525
bracket b5 33% above 200000
bracket b6 35% above 243725
bracket b7 39.6% above 550000
bracket b8 45% above 5000000
allowance standard 9500 per household less 1% above 400000
allowance personal 4500 per adult less 2.5% above 220000
credit child 3000 per child less 5% above 150000 refundable
credit work 1500 per adult less 7.65% above 20000 refundable
credit family 900 per child less 15.98% above 28000 refundable
credit care 600 per child less 3% above 80000
credit renter 300 per household less 2% above 40000 refundable
