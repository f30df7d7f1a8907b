shelf,aisle,along_m,level,width_cm,height_cm,depth_cm,max_kg,zone,closed
A1-1,A,6,low,90,60,50,120,,
A1-2,A,6,middle,90,45,50,60,,
A1-3,A,6,high,90,35,50,25,,
A2-1,A,12,low,90,60,50,120,,
A2-2,A,12,middle,90,45,50,60,,
A2-3,A,12,high,90,35,50,25,,
A3-1,A,18,low,90,60,50,120,,
A3-2,A,18,middle,90,45,50,60,,
A3-3,A,18,high,90,35,50,25,,
A4-1,A,24,low,90,60,50,120,,
A4-2,A,24,middle,90,45,50,60,,
A4-3,A,24,high,90,35,50,25,,
B4-1,B,24,low,90,60,50,120,,
B4-2,B,24,middle,90,45,50,60,,
B4-3,B,24,high,90,35,50,25,,
B3-1,B,18,low,90,60,50,120,,
B3-2,B,18,middle,90,45,50,60,,
B3-3,B,18,high,90,35,50,25,,
B2-1,B,12,low,90,60,50,120,,
B2-2,B,12,middle,90,45,50,60,,
B2-3,B,12,high,90,35,50,25,,
B1-1,B,6,low,90,60,50,120,,
B1-2,B,6,middle,90,45,50,60,,
B1-3,B,6,high,90,35,50,25,,
C1-1,C,6,low,90,60,50,120,,
C1-2,C,6,middle,90,45,50,60,,
C1-3,C,6,high,90,35,50,25,,
C2-1,C,12,low,90,60,50,120,,
C2-2,C,12,middle,90,45,50,60,,
C2-3,C,12,high,90,35,50,25,,
C3-1,C,18,low,90,60,50,120,,yes
C3-2,C,18,middle,90,45,50,60,,
C3-3,C,18,high,90,35,50,25,,
C4-1,C,24,low,90,60,50,120,,
C4-2,C,24,middle,90,45,50,60,,
C4-3,C,24,high,90,35,50,25,,
C5-1,C,29,low,90,60,50,120,,
C5-2,C,29,middle,90,45,50,60,locked,
