# Bat's buck. His mother's line didn't fit, so it goes on in chart 2.
Chart 1
          /-- MN-101 Khar
    /-- MN-201 Bor
    |     \-- MN-102 Tsagaan
MN-301 Altai
    \-- MN-202 Saran -> chart 2

Chart 2
    /-- MN-103 Khukh
MN-202 Saran
    \-- ? bought at the market
