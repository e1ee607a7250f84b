# Kin and Godparents

Browses a village family register in the terminal.
