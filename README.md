# Sacks From Scale Readings

A TCP server that turns a platform scale's readings into one settled weight per coffee sack. So far
it takes one reading in grams on each line, and reports each sack and each
delivery's total.
