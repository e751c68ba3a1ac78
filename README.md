# Antenna Delay Consensus
A TCP server that turns pairwise timing measurements into one correction for each antenna of a radio telescope.
