
1801388570 11026 25 2 4617
