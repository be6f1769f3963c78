# A terminal with a run-round loop by the buffers.

          /--[Round 900m]--\
         /                  \
Port ---/---[Main 1000m]-----\--[Neck 50m]--
