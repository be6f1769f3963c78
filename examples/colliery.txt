# A single line with a passing loop, and two sidings at a mine.

           /---[Loop 1500m]---\   ---[Bin 1400m]-------\
          /                    \                        \
         /                      \ ---[Empties 1100m]-----\
        /                        \                        \
Port --/-------[Main 1800m]-------\------------------------\--[Neck 1200m]-- Inland
