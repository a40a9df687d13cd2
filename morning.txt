# Three advisers want the same bank, and a fourth wants it only if it's much cheaper.
buy a tan-trust   D05 3000 38.50
buy b lim-growth  D05 1000 38.40
buy c ong-income  D05 2000 38.45
buy d wee-bargain D05  500 36.00

# The blocks have gone to the broker by the time these two arrive.
wait 250ms
cancel b
buy e tan-trust D05 100 38.50
