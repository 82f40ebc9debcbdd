# now-serving

A waiting room board that calls families through a birth registry's counters. `stet build` writes the program to tmp/main.
