# A double line with a scissors crossover.

  UpWest --[A 800m]--\---/--[B 800m]-- UpEast
                      \ /
                       X
                      / \
DownWest --[C 800m]--/---\--[D 800m]-- DownEast
