# A made-up income tax.
bracket    basic     10%  above 0
bracket    middle    22%  above 45000
bracket    top       35%  above 200000

allowance  personal  9000 per adult  less 2% above 300000

credit     child     1500 per child  less 5% above 150000
credit     energy    120  per household
