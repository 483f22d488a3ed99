# forkchoice
A Stet package that keeps a state on the best of several competing histories.
