# Find a Flattering Number

A terminal game for grant writers. Slice an invented charity's results until something looks impressive, then see whether it holds next year.
