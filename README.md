# Flashlight Between the Tents

A Morse code trainer for the terminal. SPEC.md says what it's for.
