# parity

A fixed-point package that treats extra, differently angled sensors as a repair code. It identifies a drifting one, and rebuilds the motion from the rest.
