# Kiwifruit Size Boundaries

Sets a packing line's weight boundaries so that fixed-count trays rarely come up light.
