# A minute of signal. The main peak has a shoulder, and an impurity on each side.
batch PCM-2701
interval_ms 500
baseline 100 140
least_height 50
main_peak_at 50
least_purity 97

samples 98 97 101 97 101 100 97 101 98 102 99 101
samples 112 146 222 394 651 903 1006 899 655 395 231 145
samples 114 106 107 111 106 109 110 108 110 107 109 115
samples 133 171 278 543 1125 2311 4518 8235 13916 21742 31342 41672
samples 51079 57714 60120 57713 51078 41673 31341 21745 13920 8249 4559 2432
samples 1422 1140 1282 1534 1641 1479 1118 718 409 237 155 134
samples 126 128 126 122 124 126 121 125 123 123 123 129
samples 125 128 135 151 171 223 304 420 557 694 791 830
samples 792 695 560 417 305 226 177 153 142 135 132 135
samples 134 136 140 138 137 138 139 134 141 141 142 141

# Splitting off the shoulder fails the batch, and raising the shoulder's baseline passes it again.
split  2027-01-05T09:12:00Z ann 61 | Shoulder on the main peak
result 2027-01-05T09:14:00Z ann fail 96.743  11 25 2245.897  34 61 263319.7038  61 75 3999  85 105 2617.9223
redraw 2027-01-05T16:40:00Z bo 61 75 600 125 | Tail of the main peak

# This result needs a still higher baseline, which nobody recorded.
result 2027-01-05T16:45:00Z bo pass 98.028  11 25 2245.897  34 61 263319.7038  61 75 431.5  85 105 2617.9223
