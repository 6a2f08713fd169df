expect is_lone([0, 0, 0, 0, 1, 0, 0, 0, 2])
expect not is_lone([0, 0, 0, 0, 1, 0, 0, 0, 1])
