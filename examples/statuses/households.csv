weight,income,adults,children,filing
900,6000,1,0,single
700,9000,1,2,head
650.5,15000,1,0,single
400,15000,2,0,"joint"
80,15000,1,1,separate
500,35000,2,4,joint
60,35000,1,1,survivor
800,120000,2,2, joint 
750,120000,1,0,single
4,400000,1,1,separate
30,450000,2,2,joint
10,800000,2,0,joint
