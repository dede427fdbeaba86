2dd094d32dab1c59 orders
5df0713268a17405 samples
925b33f96cb8b7f1 samples by ordinary weights
ac535bec555047f7 samples by subnormal weights
debfd8a368f38e6f samples by huge weights
d3a4737588a981fa samples by mixed weights
7b6266375de793ac refusals
e9ef5806dc5389a3 splits
7992dd8f3d6b3450 grouped splits
e4a2ae9cdf5189f4 batches
