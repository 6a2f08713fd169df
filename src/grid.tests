expect is_center_unique([0, 0, 0, 0, 1, 0, 0, 0, 2])
expect not is_center_unique([0, 0, 0, 0, 1, 0, 0, 0, 1])
