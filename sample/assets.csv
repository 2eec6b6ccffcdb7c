asset,position
Water tower,2m 15ch
Old platelayers' hut,3m 43ch
Signal 4,5m 10ch
Signal 5,5m 10ch in Deviation
