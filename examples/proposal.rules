# Raises the personal allowance and the child credit, and pays for part of that with a new bracket
# and by repealing the energy credit.
bracket    basic     10%  above 0
bracket    middle    22%  above 45000
bracket    top       35%  above 200000

allowance  personal  9500 per adult  less 2% above 300000

credit     child     2000 per child  less 5% above 150000  refundable

bracket    millionaire  39.6% above 1000000
