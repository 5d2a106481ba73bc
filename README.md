# chains

A Stet package that finds the longest or heaviest subsequence that's already in order, names the fewest items that are out of place, and splits a list into the fewest ordered piles.
