.headcount, .uncommon { overflow-wrap: anywhere }
