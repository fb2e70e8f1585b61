expect lower_is_better(1.5, 2.0) and not lower_is_better(2, 2)
expect higher_is_better((2, 0), (1, 9)) and not higher_is_better(2, 2)
