# Counting Trees by Angle

A forestry trainer for the terminal. SPEC.md says what it is to do.
