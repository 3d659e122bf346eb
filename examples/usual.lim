# Limits on the impurities in batch.txt. Times are in seconds, and limits in percent.
ignore 0 13
named A 31 35 1
unnamed 1
total 2
threshold 0.05
