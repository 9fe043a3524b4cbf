expect median([]) is none
expect median([5s]) == 5s
expect median([9h, 1s, 2s]) == 2s
expect median([4s, 1s, 9h, 1s]) == 2.5s
