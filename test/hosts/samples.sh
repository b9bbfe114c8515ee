# The days and messages that the checks share. Unless a line says otherwise, they're for vessel 1277 on
# day 20825, and the sample day is hosts/c/day.txt.

sed s/1:3890/1:3980/ day.txt > corrected.txt

# Boats at sea keep old builds, so these bytes must never change.
A=013d43b06bb0cbd76ca4cc1d334861ab8295b5eeb4         # Hauls 1 to 3 of the sample day.
B=012dff47c41568c75415953367075a620a778ad3ab9c       # Haul 4.
A1=0100013d43b06bb0cbd76ca4cc1d623420b91189e1eeb4    # Hauls 1 to 3 of corrected.txt, at revision 1.
B1=0100012dff47c41568c75415953367075a620a778ad3ab9c  # Haul 4 of that.
only_haul_2=0109d1be726f842d494c350c
no_hauls=016ce74fb4
all_hauls=$(./boat 1277 20825 340 < day.txt)

# Hauls 1 to 3 of the sample day at revision 1, in messages of at most 22 bytes.
tight_1=01000107c7945ef1e0fee9397f81ad1d823e3e7871d4
tight_2=0100010ede6b280524

# A correction at revision 2 that has only the sample day's first two hauls.
two_hauls=01000203e3ca2f78f07f749cbfc0d68ec11f1f45ff28

day='vessel 1277, day 20825'
