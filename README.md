# Batik dye day planner
A library for a batik workshop's C program. It says which cloths to wax, dip, dry or boil next.
