bracket first 10% above 0
bracket second 12% above 11600 for single,separate
bracket second 12% above 23200 for joint,survivor
bracket second 12% above 16550 for head
bracket third 22% above 47150 for single,separate
bracket third 22% above 94300 for joint,survivor
bracket third 22% above 63100 for head
bracket fourth 24% above 100525 for single,separate
bracket fourth 24% above 201050 for joint,survivor
bracket fourth 24% above 100500 for head
bracket fifth 32% above 191950 for single,separate,head
bracket fifth 32% above 383900 for joint,survivor
bracket sixth 35% above 243725 for single,separate
bracket sixth 35% above 487450 for joint,survivor
bracket sixth 35% above 243700 for head
bracket top 37% above 609350 for single,head
bracket top 37% above 731200 for joint,survivor
bracket top 37% above 365600 for separate
allowance standard 14600 per household for single,separate
allowance standard 29200 per household for joint,survivor
allowance standard 21900 per household for head
credit earned 632 per household rising 7.65% above 0 less 7.65% above 10330 refundable for single,head,survivor with 0 children
credit earned 632 per household rising 7.65% above 0 less 7.65% above 17250 refundable for joint with 0 children
credit earned 4213 per household rising 34% above 0 less 15.98% above 22720 refundable for single,head,survivor with 1 child
credit earned 4213 per household rising 34% above 0 less 15.98% above 29640 refundable for joint with 1 child
credit earned 6960 per household rising 40% above 0 less 21.06% above 22720 refundable for single,head,survivor with 2 children
credit earned 6960 per household rising 40% above 0 less 21.06% above 29640 refundable for joint with 2 children
credit earned 7830 per household rising 45% above 0 less 21.06% above 22720 refundable for single,head,survivor with 3+ children
credit earned 7830 per household rising 45% above 0 less 21.06% above 29640 refundable for joint with 3+ children
credit child 2000 per child rising 15% above 2500 less 5% above 200000 refundable for single,separate,head,survivor
credit child 2000 per child rising 15% above 2500 less 5% above 400000 refundable for joint
