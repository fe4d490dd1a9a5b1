(set total (+ total price))
