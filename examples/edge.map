# An edge router's incoming labels.

# Explicit nulls
0              pop
2              pop

# Tunnels that pass through
16001          swap 17001
16002          swap 17002
24000-24099    swap 30500

# Customers, with a block of labels for each port
65536-81919    forward 1
81920-98303    forward 2
524288-540671  forward 3

# Withdrawn
600000-600255  drop
